// The tables, and the rules that Postgres checks at each commit.
import server/db
import server/db_rules
import server/idempotency_sql

pub type Migrations {}

// At startup the server runs any of these that it hasn't run before. To change a table, add a step
// at the end, and never edit one that has run.
pub Migrations is db.Schema {
  steps = [
    // Another app has another id, so neither starts on the other's database.
    db.app_id("2c97c3c8d3c5f842"),
    idempotency_sql.create_table,
    db.step(
      "create_account",
      """
        create table account (
          id bigserial primary key,
          name text not null,
          role text not null,
          token_hash bytea unique);
        insert into account (name, role) values ('admin', 'admin')
        """,
    ),
    db.step(
      "create_project",
      "create table project (id bigserial primary key, name text not null unique)",
    ),
    db.step(
      "create_person",
      """
        create table person (id bigserial primary key, name text not null, born_on date not null);
        create table guardianship (
          child_id bigint not null references person,
          guardian_id bigint not null references person,
          primary key (child_id, guardian_id),
          constraint guardian_is_another check (guardian_id <> child_id))
        """,
    ),
    db.step(
      "create_consent",
      """
        create table consent (
          id bigserial primary key,
          person_id bigint not null references person,
          given_by bigint not null references person,
          given_on date not null,
          last_day date not null,
          uses text[] not null,
          evidence text not null,
          recorded_by bigint not null references account,
          recorded_at timestamptz not null default now());
        create index consent_by_person on consent (person_id, id)
        """,
    ),
    db.step(
      "create_item",
      """
        create table item (
          id bigserial primary key,
          project_id bigint not null references project,
          kind text not null,
          title text not null,
          content text not null);
        create index item_by_project on item (project_id, id);
        create table appearance (
          item_id bigint not null references item,
          person_id bigint not null references person,
          primary key (item_id, person_id));
        create index appearance_by_person on appearance (person_id, item_id)
        """,
    ),
    db.step(
      "create_publication",
      """
        create table publication (
          id bigserial primary key,
          title text not null,
          uses text[] not null,
          ends_on date not null);
        create table placement (
          id bigserial primary key,
          publication_id bigint not null references publication,
          page text not null,
          item_id bigint not null references item,
          uses text[] not null,
          placed_at timestamptz not null default now(),
          removed_at timestamptz);
        create unique index placed_once on placement (publication_id, item_id, page)
          where removed_at is null;
        create index placement_by_item on placement (item_id)
        """,
    ),
    db.step(
      "create_withdrawal",
      """
        create table withdrawal (
          id bigserial primary key,
          person_id bigint not null references person,
          uses text[] not null,
          withdrawn_on date not null,
          recorded_by bigint not null references account,
          recorded_at timestamptz not null default now());
        create index withdrawal_by_person on withdrawal (person_id, id)
        """,
    ),
    db.step(
      "create_affected",
      """
        create table affected (
          withdrawal_id bigint not null references withdrawal,
          placement_id bigint not null references placement,
          constraint listed_once primary key (withdrawal_id, placement_id))
        """,
    ),
    db.step(
      "index_guardians",
      "create index guardianship_by_guardian on guardianship (guardian_id)",
    ),

    // The claims say what's true when a row is added. These stop it from being changed afterward.
    db_rules.on_update("consent_is_final", "consent", "false"),
    db_rules.on_update("withdrawal_is_final", "withdrawal", "false"),
    db_rules.on_delete("withdrawal_is_kept", "withdrawal", "false"),
    db_rules.on_update("listing_is_final", "affected", "false"),
    db_rules.on_delete("listing_is_kept", "affected", "false"),
    db_rules.on_update(
      "purpose_is_final",
      "publication",
      "new.uses = old.uses and new.ends_on = old.ends_on",
    ),
    db_rules.on_update(
      "placement_stays_as_cleared",
      "placement",
      """
        new.publication_id = old.publication_id and new.item_id = old.item_id and new.uses = old.uses
          and (old.removed_at is null or new.removed_at is not null)
        """,
    ),

    // The first admin's token is the setting ADMIN_TOKEN. A stored one would outlast a change to
    // it.
    db.step(
      "first_admin_has_one_token",
      """
        update account set token_hash = null where id = 1;
        alter table account add constraint one_token check (id <> 1 or token_hash is null)
        """,
    ),

    // A renewal sets this on the placements that were taken down before it. Any other has its
    // publication's end date.
    db.step(
      "add_kept_ends_on",
      """
        alter table placement add column kept_ends_on date;
        create index removed_by_publication on placement (publication_id) where removed_at is not null
        """,
    ),

    // Uses and end dates change only as a renewal changes them.
    db_rules.on_update(
      "purpose_only_grows",
      "publication",
      "new.uses @> old.uses and new.ends_on >= old.ends_on",
    ),
    db_rules.on_update(
      "renewal_reaches_placements",
      "publication",
      """
        not exists (
          select 1 from placement
          where publication_id = new.id and removed_at is null and not uses @> new.uses)
        and (new.ends_on = old.ends_on or not exists (
          select 1 from placement
          where publication_id = new.id and removed_at is not null and kept_ends_on is null))
        """,
    ),
    db_rules.on_update(
      "placement_stays_put",
      "placement",
      """
        new.publication_id = old.publication_id and new.item_id = old.item_id
          and (old.removed_at is null or new.removed_at is not null)
        """,
    ),
    db_rules.on_update(
      "placement_gains_only_renewed_uses",
      "placement",
      """
        new.uses = old.uses or (new.removed_at is null and new.uses @> old.uses
          and new.uses <@ (old.uses || (select uses from publication where id = new.publication_id)))
        """,
    ),
    db_rules.on_update(
      "kept_end_is_final",
      "placement",
      """
        new.kept_ends_on is not distinct from old.kept_ends_on
          or (old.kept_ends_on is null and old.removed_at is not null)
        """,
    ),
    db_rules.drop("purpose_is_final"),
    db_rules.drop("placement_stays_as_cleared"),
  ]
}
