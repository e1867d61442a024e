// Helpers for the tests that run the real server, beside an empty database and on a simulated
// network and clock. Each scene starts on 2027-03-01.
import json
import tasks
import server/scenarios { Reply, TestClient, as_user, day, kill, start, wait }
import ./main { admin_token }

// A form lasts through 2029, unless a test gives its last day. A report that runs to `report_end`
// outlasts that, so its people's forms run to `form_end`.
const usual_last_day: Str = "2029-12-31"
pub const report_end: Str = "2030-12-31"
pub const form_end: Str = "2035-12-31"

// ## Callers

pub fn with_token(name: Str, token: Str) -> TestClient {
  as_user(name).with_header("authorization", "Bearer {token}")
}

pub fn admin() -> TestClient { with_token("admin", admin_token) }

pub fn add_account(name: Str, role: Str) -> TestClient {
  body = json.object().put("name", name).put("role", role).finish()
  id = added(admin().post("/accounts", body))
  with_token(name, admin().post("/accounts/{id}/token", "").text_at("token"))
}

// A field worker and an editor, who start with one project.
pub data Charity { worker: TestClient, editor: TestClient, project_id: Int }

pub fn Charity.new() -> Charity {
  worker = add_account("wanjiru", "field_worker")
  project_id = added(worker.post("/projects", `{"name":"Wells"}`))
  Charity { worker, editor: add_account("ed", "editor"), project_id }
}

// ## Replies

// Returns the id of the row that a request has added.
pub fn added(reply: Reply) -> Int {
  expect reply.status() == 201
  reply.int_at("id")
}

pub fn expect_not_cleared(reply: Reply) {
  expect reply.status() == 409 and reply.text_at("code") == "not_cleared"
}

pub fn expect_bad_field(reply: Reply, name: Str) {
  expect reply.status() == 400 and reply.text_at("field") == name
}

// Returns one number from each entry of a list in the reply.
pub fn ints(reply: Reply, list: Str, field: Str) -> List<Int> {
  List.filled_by(reply.int_at("{list}.size"), at => reply.int_at("{list}.{at}.{field}"))
}

pub fn texts(reply: Reply, list: Str, field: Str) -> List<Text> {
  List.filled_by(reply.int_at("{list}.size"), at => reply.text_at("{list}.{at}.{field}"))
}

// Returns each entry of a list of lacking consents, as in "1 web withdrawn".
pub fn gaps(reply: Reply, list: Str = "lacks") -> List<Text> {
  (uses, reasons) = (texts(reply, list, "use"), texts(reply, list, "reason"))
  people = ints(reply, list, "person_id")
  List.filled_by(people.size, at => "{people[at]} {uses[at]} {reasons[at]}")
}

// ## Time and races

// Time passes quickest while the server is off.
pub fn skip_days(count: Int) {
  kill()
  wait(day * count)
  start([])
}

// Sends both requests at once, and returns their replies.
pub fn race(first: concurrent fn() -> Reply, second: concurrent fn() -> Reply) -> List<Reply> {
  simulate(only: [], () => tasks.map_index(2, at => if at == 0 { first() } else { second() }))
}

// ## People and their forms

pub fn Charity.add_person(self, name: Str, born_on: Str = "1990-05-05") -> Int {
  added(@worker.post("/people", json.object().put("name", name).put("born_on", born_on).finish()))
}

pub fn Charity.look_up(self, name: Str) -> Reply {
  @worker.get("/people?name={name.percent_encode()}")
}

pub fn Charity.people_called(self, name: Str) -> List<Int> { ints(@look_up(name), "items", "id") }

pub fn Charity.add_guardian(self, child: Int, guardian: Int) -> Reply {
  @worker.put("/people/{child}/guardians/{guardian}", "")
}

pub fn Charity.remove_guardian(self, child: Int, guardian: Int) -> Reply {
  @worker.delete("/people/{child}/guardians/{guardian}")
}

pub fn Charity.set_birth(self, person: Int, born_on: Str, name: Str = "Someone") -> Reply {
  @worker.put("/people/{person}", json.object().put("name", name).put("born_on", born_on).finish())
}

pub fn Charity.send_consent(
  self,
  person: Int,
  uses: [Str],
  given_by: Int? = none,
  given_on: Str = "2027-02-01",
  last_day: Str = usual_last_day,
) -> Reply {
  body = json.object()
    .put("given_by", given_by else person)
    .put("given_on", given_on)
    .put("last_day", last_day)
    .put("uses", uses)
    .put("evidence", "form 17")
  @worker.post("/people/{person}/consents", body.finish())
}

// Adds an adult who has agreed to these uses through that day.
pub fn Charity.add_consenting(self, name: Str, uses: [Str], last_day: Str = usual_last_day) -> Int {
  person = @add_person(name)
  _ = added(@send_consent(person, uses, last_day: last_day))
  person
}

// ## Items

// An item's title and content.
pub data Wording { title: Text = "At the well", content: Text = "wells/1.jpg" }

pub const withheld = Wording { title: "", content: "" }

pub fn wording_at(reply: Reply, item: Str) -> Wording {
  Wording { title: reply.text_at("{item}.title"), content: reply.text_at("{item}.content") }
}

pub fn Charity.send_item(
  self,
  people: [Int],
  kind: Str = "photo",
  wording: Wording = Wording {},
) -> Reply {
  body = json.object()
    .put("kind", kind)
    .put("title", wording.title)
    .put("content", wording.content)
    .put("people", people)
  @worker.post("/projects/{@project_id}/items", body.finish())
}

pub fn Charity.add_item(self, people: [Int], kind: Str = "photo") -> Int {
  added(@send_item(people, kind))
}

pub fn Charity.add_titled(self, title: Str, people: [Int] = []) -> Int {
  added(@send_item(people, wording: Wording { title }))
}

pub fn Charity.set_people(self, item: Int, people: [Int]) -> Reply {
  @worker.put("/items/{item}/people", json.object().put("people", people).finish())
}

pub const story = Wording { title: "Amina's story", content: "I, Amina, was ill" }

// Amina agrees to print and web, and is alone in a quotation. Returns her id and the item's.
pub fn Charity.add_story(self) -> (Int, Int) {
  amina = @add_consenting("Amina", ["print", "web"], form_end)
  (amina, added(@send_item([amina], "quotation", story)))
}

// ## Searches

pub fn Charity.search(self, uses: [Str], through: Str = "2027-12-31", more: Str = "") -> Reply {
  query = uses.map(use => "use={use}&").join("")
  @editor.get("/projects/{@project_id}/search?{query}through={through}{more}")
}

pub fn Charity.search_for(self, q: Str, uses: [Str] = ["print"], more: Str = "") -> Reply {
  @search(uses, report_end, "&q={q.percent_encode()}{more}")
}

// Follows `next` to the end, one item at a time.
pub fn Charity.pages_for(self, q: Str, uses: [Str] = ["print"]) -> List<Reply> {
  var pages = List<Reply>(), after = ""
  loop {
    page = @search_for(q, uses, "&limit=1&after={after}")
    pages.push(page)
    if not page.contains(`"next"`) { return pages }
    after = page.text_at("next")
  }
}

pub fn cleared(found: Reply) -> List<Int> { ints(found, "cleared", "item.id") }
pub fn lacking_one(found: Reply) -> List<Int> { ints(found, "lacking_one", "item.id") }
pub fn excerpts(found: Reply, list: Str = "cleared") -> List<Text> { texts(found, list, "excerpt") }

// Checks that a search found just one item, which lacks a consent for this reason.
pub fn expect_lacking(found: Reply, reason: Str, wording: Wording) {
  expect cleared(found) == [] and lacking_one(found).size == 1
  expect found.text_at("lacking_one.0.lacks.reason") == reason
  expect wording_at(found, "lacking_one.0.item") == wording
}

// ## Publications and placements

pub fn Charity.add_publication(self, uses: [Str], ends_on: Str = "2027-12-31") -> Int {
  body = json.object().put("title", "Impact report").put("uses", uses).put("ends_on", ends_on)
  added(@editor.post("/publications", body.finish()))
}

pub fn Charity.place(
  self,
  publication: Int,
  item: Int,
  page: Str = "1",
  extra_uses: [Str] = [],
) -> Reply {
  body = json.object().put("item_id", item).put("page", page).put("extra_uses", extra_uses)
  @editor.post("/publications/{publication}/placements", body.finish())
}

// Amina agrees to print, web and name, and her photo is on page 12 of a report, with her name.
// Each has the id 1.
pub fn Charity.add_named_photo(self, uses: [Str], ends_on: Str) {
  amina = @add_consenting("Amina", ["print", "web", "name"], form_end)
  _ = added(@place(@add_publication(uses, ends_on), @add_item([amina]), "12", ["name"]))
}

pub fn Charity.placed_items(self, publication: Int) -> List<Int> {
  ints(@editor.get("/publications/{publication}/placements"), "items", "item_id")
}

pub fn Charity.replace(self, placement: Int, item: Int) -> Reply {
  @editor.post("/placements/{placement}/replacement", json.object().put("item_id", item).finish())
}

pub fn Charity.take_all_down(self, publication: Int) -> Reply {
  @editor.delete("/publications/{publication}/placements")
}

pub fn Charity.show(self, placement: Int) -> Reply { @editor.get("/placements/{placement}") }

pub fn Charity.status(self, placement: Int) -> Text { @show(placement).text_at("status") }

pub fn Charity.flagged(self) -> List<Int> { ints(@editor.get("/flags"), "items", "placement.id") }

// ## Renewals

pub fn Charity.renew(self, publication: Int, ends_on: Str, add_uses: [Str] = []) -> Reply {
  body = json.object().put("ends_on", ends_on).put("add_uses", add_uses)
  @editor.post("/publications/{publication}/renewal", body.finish())
}

// A field worker asks, since they make the visits.
pub fn Charity.check_renewal(self, publication: Int, ends_on: Str, add_uses: [Str] = []) -> Reply {
  query = add_uses.map(use => "&add_uses={use}").join("")
  @worker.get("/publications/{publication}/renewal?ends_on={ends_on}{query}")
}

pub fn blocked(checked: Reply) -> List<Int> { ints(checked, "blocked", "placement.id") }

// ## Withdrawals

pub fn Charity.withdraw(self, person: Int, uses: [Str]) -> Reply {
  @worker.post("/people/{person}/withdrawals", json.object().put("uses", uses).finish())
}

pub fn Charity.withdraw_all(self, person: Int) -> Reply {
  @worker.post("/people/{person}/withdrawals", `{}`)
}

pub fn affected(report: Reply) -> List<Int> { ints(report, "affected", "placement.id") }

pub fn statuses(report: Reply) -> List<Text> { texts(report, "affected", "status") }
