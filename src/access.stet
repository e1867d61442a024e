// Who is calling, and which rows they may reach. A statement takes each table from one of these
// functions, and each asks for a caller whose role allows it.

import error
import json { Json }
import keys
import sql { Row }
import server/auth
import server/http { SignedIn, Staff }
import server/tables
import server/verbs
import ./queries

// ## Callers
// A handler's first parameter is an AnyRole, a FieldWorker, an Editor or an Admin. Each checks the
// role, and then that the query has only names that the route takes.

// The library knows a role by its position, and counts the last as staff. An admin may do all that
// the others may.
pub type Role = editor | field_worker | admin
pub Role is Json
pub Role is Row

pub data Asked { request: http.Request }

// Anyone who has an account.
pub check AnyRole { pub account_id: Int }

pub AnyRole is verbs.Caller<Text> {
  checks = []

  fn admit(take by: SignedIn<Text>, given: Asked, edit _tx: verbs.NoDatabase) -> AnyRole {
    queries.require_known_names(given.request)
    AnyRole { account_id: account_id(by) }
  }
}

// Someone who may record people, what they agreed to, and the items that they're in.
pub check FieldWorker { pub account_id: Int }

pub FieldWorker is verbs.Caller<Text> {
  checks = ["field_worker"]

  fn admit(take by: SignedIn<Text>, given: Asked, edit _tx: verbs.NoDatabase) -> FieldWorker {
    require_role(by, :field_worker)
    queries.require_known_names(given.request)
    FieldWorker { account_id: account_id(by) }
  }
}

// Someone who may make publications, and put items on their pages.
pub check Editor {}

pub Editor is verbs.Caller<Text> {
  checks = ["editor"]

  fn admit(take by: SignedIn<Text>, given: Asked, edit _tx: verbs.NoDatabase) -> Editor {
    require_role(by, :editor)
    queries.require_known_names(given.request)
    Editor {}
  }
}

// Someone who may add accounts, and hand out their tokens.
pub check Admin { staff: Staff<Text> }

pub Admin is verbs.Caller<Text> {
  checks = []

  fn admit(take by: Staff<Text>, given: Asked, edit _tx: verbs.NoDatabase) -> Admin {
    queries.require_known_names(given.request)
    Admin { staff: by }
  }
}

fn require_role(caller: SignedIn<Text>, role: Role) {
  if caller.role != Int(role) and caller.role != Int(Role.admin) {
    fail error.forbidden("this needs the role {role}")
  }
}

fn account_id(caller: SignedIn<Text>) -> Int {
  caller.id.to_int() else panic("sign_in names each caller by their account's id")
}

// The first migration adds this account.
pub const first_admin_id = 1

data TokenOwner is Row { id: Int, role: Role }

// The admin's token is a setting. Every other is stored, as its hash.
pub fn sign_in(request: http.SignInRequest, admin_token: keys.Key) -> auth.SignIn<Text> {
  proof = auth.verify_key("ADMIN_TOKEN", request.bearer(), admin_token) catch e {
    return auth.key_unavailable(e)
  }

  if proof is not none {
    return auth.by_proof_lookup(proof, _ => :found("{first_admin_id}", Int(Role.admin)))
  }

  auth.by_hash(request.bearer(), hash => {
    owner = Accounts.whole().find_by_token<TokenOwner>("token_hash", hash) else return :unknown
    :found("{owner.id}", Int(owner.role))
  })
}

// ## Tables
// The service holds one charity's records, so no row has an owner, and roles decide who reaches it.

pub type Accounts {}

Accounts is tables.OfMember {
  name = "account"
  member_column = "id"
}

pub fn accounts_for_admin(admin: Admin) -> sql.Writable<Accounts, sql.Everyone> {
  Accounts.whole().for_staff(admin.staff)
}

pub type Projects {}
Projects is tables.Shared { name = "project" }

pub fn projects() -> sql.Rows<Projects> { Projects.rows().read_only() }

pub fn projects_for(_: FieldWorker) -> sql.Writable<Projects, sql.Everyone> { Projects.rows() }

pub type People {}
People is tables.Shared { name = "person" }

pub fn people_for(_: FieldWorker) -> sql.Writable<People, sql.Everyone> { People.rows() }

pub type Guardianships {}
Guardianships is tables.Shared { name = "guardianship" }

pub fn guardianships_for(_: FieldWorker) -> sql.Writable<Guardianships, sql.Everyone> {
  Guardianships.rows()
}

pub type Consents {}
Consents is tables.Shared { name = "consent" }

pub fn consents_for(_: FieldWorker) -> sql.Writable<Consents, sql.Everyone> { Consents.rows() }

pub type Items {}
Items is tables.Shared { name = "item" }

pub fn items() -> sql.Rows<Items> { Items.rows().read_only() }
pub fn items_for(_: FieldWorker) -> sql.Writable<Items, sql.Everyone> { Items.rows() }

pub type Appearances {}
Appearances is tables.Shared { name = "appearance" }

pub fn appearances() -> sql.Rows<Appearances> { Appearances.rows().read_only() }

pub fn appearances_for(_: FieldWorker) -> sql.Writable<Appearances, sql.Everyone> {
  Appearances.rows()
}

pub type Publications {}
Publications is tables.Shared { name = "publication" }

pub fn publications() -> sql.Rows<Publications> { Publications.rows().read_only() }

pub fn publications_for(_: Editor) -> sql.Writable<Publications, sql.Everyone> {
  Publications.rows()
}

pub type Placements {}

// These were cleared together, so to change one, make a new placement.
Placements is tables.Shared {
  name = "placement"
  fixed = ["publication_id", "item_id"]
}

pub fn placements() -> sql.Rows<Placements> { Placements.rows().read_only() }
pub fn placements_for(_: Editor) -> sql.Writable<Placements, sql.Everyone> { Placements.rows() }

pub type Withdrawals {}

Withdrawals is tables.Shared {
  name = "withdrawal"
  fixed = ["person_id", "uses", "withdrawn_on"]
}

pub fn withdrawals() -> sql.Rows<Withdrawals> { Withdrawals.rows().read_only() }

pub fn withdrawals_for(_: AnyRole) -> sql.Writable<Withdrawals, sql.Everyone> { Withdrawals.rows() }

// The placements that each withdrawal lists. No caller chooses these rows, so any may add them.
pub type Affected {}
Affected is tables.Shared { name = "affected" }

pub fn affected() -> sql.Rows<Affected> { Affected.rows().read_only() }
pub fn affected_for_listing() -> sql.Writable<Affected, sql.Everyone> { Affected.rows() }

// ## Personal records, whoever is calling
// An editor's search depends on these too. package.stet lets only records.stet read them.

pub fn all_people() -> sql.Rows<People> { People.rows().read_only() }
pub fn all_guardianships() -> sql.Rows<Guardianships> { Guardianships.rows().read_only() }
pub fn all_consents() -> sql.Rows<Consents> { Consents.rows().read_only() }
