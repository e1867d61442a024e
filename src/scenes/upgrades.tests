// Starting on a database that an earlier version left.
import sql
import server/scenarios { kill, start }
import server/test_db
import ../charity { admin, affected, ints, statuses }
import ../main { after_upgrade }

with main

// Each is how many of the steps in database.stet an earlier version had.

// It could store a token for the first admin. The next step is "first_admin_has_one_token".
const before_one_admin_token = 18

// It had no overdue pages, and at first let a form of the next day undo a withdrawal. The next step
// is "add_kept_ends_on".
const before_renewals = 19

// Sela has signed a form for this use, her photo is on a page for it, and she has withdrawn
// everything. That withdrawal's list is empty.
fn unlisted_page(use: Str, signed_on: Str, withdrawn_on: Str, ends_on: Str) -> List<Sql> {
  [
    "insert into project (name) values ('Wells')",
    "insert into person (name, born_on) values ('Sela', '1990-05-05')",
    "insert into item (project_id, kind, title, content) values (1, 'photo', 'Sela', '1.jpg')",
    "insert into appearance values (1, 1)",
    """
      insert into consent (person_id, given_by, given_on, last_day, uses, evidence, recorded_by)
      values (1, 1, {signed_on}::text::date, '2035-12-31', array[{use}], 'form 17', 1)
      """,
    """
      insert into publication (title, uses, ends_on)
      values ('Report', array[{use}], {ends_on}::text::date)
      """,
    "insert into placement (publication_id, page, item_id, uses) values (1, '12', 1, array[{use}])",
    """
      insert into withdrawal (person_id, uses, withdrawn_on, recorded_by)
      values (1, array['print', 'web', 'fundraising', 'name'], {withdrawn_on}::text::date, 1)
      """,
  ]
}

// Checks that the withdrawal lists that page once, after the upgrade and after another start.
fn expect_listed_once(status: Str) {
  expect ints(admin().get("/flags"), "items", "placement.id") == [1]
  for _ in 0..2 {
    report = admin().get("/withdrawals/1")
    expect affected(report) == [1] and statuses(report) == [status]
    expect report.text_at("affected.0.lacks.0.reason") == "withdrawn"
    kill()
    start([])
  }
}

test "an upgrade ends a token that was stored for the first admin, and no other" {
  rows: List<Sql> = [
    "update account set token_hash = 'first'",
    "insert into account (name, role, token_hash) values ('ann', 'admin', 'second')",
  ]

  after_upgrade(before_one_admin_token, rows, () => {
    expect test_db.rows("select id from account where token_hash is not null") == [["2"]]
  })
}

test "an upgrade adds to a withdrawal's list what it now affects, once" {
  rows = unlisted_page(
    "print",
    signed_on: "2027-02-02",
    withdrawn_on: "2027-02-01",
    ends_on: "2030-12-31",
  )
  after_upgrade(before_renewals, rows, () => expect_listed_once("flagged"))
}

test "an upgrade adds an overdue page to the list of a withdrawal that came after its end, once" {
  rows =
    unlisted_page("web", signed_on: "2027-01-01", withdrawn_on: "2027-02-25", ends_on: "2027-01-31")
  after_upgrade(before_renewals, rows, () => expect_listed_once("overdue"))
}
