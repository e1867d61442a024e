// A charity's service that finds the photos and quotations that may be published, and flags the
// pages that a withdrawal affects. Any number of copies can share the database.
//
// NOTES.md lists the rules that must always hold, and README.md says what's proved and tested.

import cores
import keys
import settings
import system
import server/config
import server/db { Db, Tx }
import server/http
import ./access { Role }
import ./accounts
import ./clearance { Purpose }
import ./corrections
import ./database
import ./fields
import ./flags
import ./forms
import ./items
import ./people
import ./projects
import ./publications
import ./records
import ./renewals
import ./search
import ./withdrawal_lists
import ./withdrawal_repair
import ./withdrawal_reports
import ./withdrawals

// A placement is saved only if it's cleared for its uses, which include all of its publication's,
// through that publication's end date. All of that is read in the transaction that saves it.
claim before publications.save_placement(_, _, publication, _, item, uses) inside db.change {
  last publications.find_publication returned publication
    and last publications.find_item returned item
    and (every use in publication.uses { uses.has(use) })
    and last records.people_in returned people
    and people.clears(item, Purpose { uses, through: publication.ends_on })
}

// A renewal is saved only if each placement that was found to be up is cleared for its own uses and
// the publication's new ones, through the new date. That too is read in the same transaction.
claim before renewals.save_renewal(_, _, renewed) inside db.change {
  last renewals.find_placements_up(publication_id: renewed.id) returned placements
    and every placement in placements {
      renewals.was_cleared(placement.item_id, placement.uses + renewed.uses, renewed.ends_on)
    }
}

// Nothing else changes a publication.
claim never uses access.publications_for except [
  publications.add_publication,
  renewals.save_renewal,
]

// Nothing else writes a placement, apart from taking it down or renewing it.
claim never uses access.placements_for except [
  publications.save_placement,
  publications.remove_placement,
  publications.remove_all_placements,
  renewals.save_renewal,
]

// Withdrawals and their lists are only written by the functions whose claims say what's saved.
claim never uses access.withdrawals_for except [withdrawals.save_withdrawal]
claim never uses withdrawals.save_withdrawal except [withdrawals.withdraw]
claim never uses access.affected_for_listing except [withdrawal_lists.save_list]
claim never uses withdrawal_lists.save_list except [withdrawal_lists.list_affected]

claim never uses withdrawal_lists.list_affected except [
  withdrawals.withdraw,
  withdrawal_lists.update_lists,
]

// A search only reads the names of people whose consent to be named stands today.
claim before records.find_names(_, ids) inside search.search {
  last fields.today returned today
    and last records.people_in returned people
    and every id in ids { people.has_consent(id, :name, today) }
}

fn add_routes(edit router: http.Router<Text>) {
  accounts.add_routes(edit router)
  projects.add_routes(edit router)
  people.add_routes(edit router)
  forms.add_routes(edit router)
  items.add_routes(edit router)
  search.add_routes(edit router)
  publications.add_routes(edit router)
  renewals.add_routes(edit router)
  withdrawals.add_routes(edit router)
  withdrawal_reports.add_routes(edit router)
  flags.add_routes(edit router)
  corrections.add_routes(edit router)
  router.health("/healthz", () => true)
}

// HOSTS lists the names that the server answers to, and DATABASE_URL names the database.
fn main() {
  // No handler takes a lock, so at any other level a placement could slip past a withdrawal.
  claim before db.open_from_settings(level, _) { db.all_serializable returned level }

  // Nobody is given a list that another version left short.
  claim before http.serve { withdrawal_repair.complete_lists returned _ }

  system.private_file_modes()  // so that this machine's other users can't read what it saves
  host = settings.host("HOST") else "127.0.0.1"
  port = settings.port("PORT") else 8080
  admin_token = Keys.get("ADMIN_TOKEN") else fail config.invalid("ADMIN_TOKEN", "it isn't set")
  if not keys.has_min_size(admin_token, 16) {
    fail config.invalid("ADMIN_TOKEN", "it's under 16 bytes, so it could be guessed")
  }

  // A page of a hundred crowds, or a report of thousands of placements, takes a while to work out.
  http_config = http.Config { max_body: 262_144, cpu: 5s, staff_role: Int(Role.admin) }

  // Check the settings first, since a migration can't be undone.
  http_config.validate(host)

  // Transactions behave as if they ran one at a time, across all copies of the server. So what a
  // handler has checked is still true when it commits.
  var opened = db.open_from_settings(db.all_serializable())
  opened.migrate<database.Migrations>()
  with Db = opened { withdrawal_repair.complete_lists() }

  // Up to four cores serve requests. They share what's created above, and the database's
  // connections. Each has its own copy of anything that's created inside this call.
  cores.each(config.core_count(port), _ => {
    with Db = opened {
      http.serve(
        host,
        port,
        http_config,
        request => access.sign_in(request, admin_token),
        http.json_errors,
        add_routes,
      )
    }
  })
}
