// The rules that Postgres checks at each commit.
import sql
import server/db { Db }
import server/test_db
import ../charity { Charity, added, report_end }
import ../main { with_server }

with main

// Sends a statement that no route does, and returns why the database refused it, if it did.
fn refusal_of(statement: sql.Statement) -> Text? {
  with db.Pool = db.new_pool(), Db = test_db.of_scene() {
    db.transaction(tx => tx.must_change(statement)) catch e { return "{e}" }
  }

  none
}

fn expect_breaks(rule: Str, statement: sql.Statement) {
  expect refusal_of(statement) is some(refusal) and refusal.contains(rule)
}

test "the database refuses to change what a placement or a withdrawal's list rests on" {
  with_server(() => {
    team = Charity()
    amina = team.add_consenting("Amina", ["web"])
    (site, item) = (team.add_publication(["web"]), team.add_item([amina]))
    _ = (team.add_publication(["print"]), team.add_item([]))
    _ = team.editor.delete("/placements/{added(team.place(site, item))}")
    _ = added(team.place(site, item, "2"))
    _ = (team.withdraw(amina, ["web"]), team.withdraw(amina, ["print"]))

    expect refusal_of("update publication set title = 'Annual report'") is none
    expect refusal_of("update placement set page = '3' where id = 2") is none

    expect_breaks("consent_is_final", "update consent set given_on = '2027-03-02'")
    expect_breaks("withdrawal_is_final", "update withdrawal set withdrawn_on = '2027-01-01'")
    expect_breaks("withdrawal_is_kept", "delete from withdrawal where id = 2")
    expect_breaks("listing_is_final", "update affected set placement_id = 1")
    expect_breaks("listing_is_kept", "delete from affected")
    expect refusal_of("insert into affected select * from affected") == "it already exists"
    expect_breaks(
      "purpose_only_grows",
      "update publication set ends_on = '2027-12-30' where id = 2",
    )
    expect_breaks("purpose_only_grows", "update publication set uses = array['name'] where id = 2")
    expect_breaks("renewal_reaches_placements", "update publication set ends_on = '2035-01-01'")
    expect_breaks(
      "renewal_reaches_placements",
      "update publication set uses = array['print', 'web']",
    )
    expect_breaks("placement_stays_put", "update placement set publication_id = 2")
    expect_breaks("placement_stays_put", "update placement set item_id = 2")
    expect_breaks("placement_stays_put", "update placement set removed_at = null")

    // Placement 1 was taken down before this renewal, and 2 is up.
    expect team.set_people(item, []).status() == 204
    expect team.renew(site, report_end, ["print"]).status() == 200
    rule = "placement_gains_only_renewed_uses"
    expect_breaks(rule, "update placement set uses = array['web'] where id = 2")
    expect_breaks(rule, "update placement set uses = array['print', 'web', 'name'] where id = 2")
    expect_breaks(rule, "update placement set uses = array['print', 'web'] where id = 1")
    for id in [1, 2] {
      expect_breaks(
        "kept_end_is_final",
        "update placement set kept_ends_on = '2028-01-01' where id = {id}",
      )
    }
  })
}
