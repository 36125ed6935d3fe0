// The tables.
import server/db

pub type Migrations {}

// At startup the server runs any of these that it hasn't run before. To change a table, add a step
// at the end, and never edit one that has run.
pub Migrations is db.Schema {
  steps = [
    // Another app has another id, so neither starts on the other's database.
    db.app_id("23d8e6b2c8532179"),
    db.step(
      "create_company",
      """
        create table company (
          code text collate "C" primary key,
          name text not null,
          currency text not null)
        """,
    ),
    db.step(
      "create_account",
      """
        create table account (
          name text collate "C" primary key,
          role text not null,
          token_hash bytea unique);
        create table assignment (
          account text collate "C" references account on delete cascade,
          company text collate "C" references company,
          primary key (account, company))
        """,
    ),
  ]
}
