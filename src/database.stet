// The tables.
import server/db

pub type Migrations {}

// At startup the server runs any of these that it hasn't run before. To change a table, add a step
// at the end, and never edit one that has run.
pub Migrations is db.Schema {
  steps = [
    // Another app has another id, so neither starts on the other's database.
    db.app_id("23d8e6b2c8532179"),
    db.step(
      "create_company",
      """
        create table company (
          code text collate "C" primary key,
          name text not null,
          currency text not null)
        """,
    ),
  ]
}
