// The tables.
import server/db
import server/db_rules

// These are parts of steps that have run, so never edit them.
const old_is_open: Literal =
  "not exists (select 1 from final_member where company = old.company and month = old.month)"

const new_is_open: Literal =
  "not exists (select 1 from final_member where company = new.company and month = new.month)"

pub type Migrations {}

// At startup the server runs any of these that it hasn't run before. To change a table, add a step
// at the end, and never edit one that has run.
pub Migrations is db.Schema {
  steps = [
    // Another app has another id, so neither starts on the other's database.
    db.app_id("23d8e6b2c8532179"),
    db.step(
      "create_company",
      """
        create table company (
          code text collate "C" primary key,
          name text not null,
          currency text not null)
        """,
    ),
    db.step(
      "create_account",
      """
        create table account (
          name text collate "C" primary key,
          role text not null,
          token_hash bytea unique);
        create table assignment (
          account text collate "C" references account on delete cascade,
          company text collate "C" references company,
          primary key (account, company))
        """,
    ),
    db.step(
      "create_ownership",
      """
        create table ownership (
          company text collate "C" references company,
          from_month text collate "C",
          primary key (company, from_month));
        create table stake (
          company text collate "C",
          from_month text collate "C",
          owner text collate "C" references company,
          percent numeric(7, 4) not null check (percent > 0 and percent <= 100),
          primary key (company, from_month, owner),
          foreign key (company, from_month) references ownership on delete cascade)
        """,
    ),
    db.step(
      "create_submission",
      """
        create table submission (
          company text collate "C" references company,
          month text collate "C",
          currency text not null,
          submitted_by text not null,
          submitted_at timestamptz not null,
          primary key (company, month));
        create table line (
          company text collate "C",
          month text collate "C",
          position integer,
          kind text not null,
          heading text collate "C" not null,
          amount numeric(17, 2) not null,
          counterparty text collate "C" references company,
          primary key (company, month, position),
          foreign key (company, month) references submission on delete cascade)
        """,
    ),
    db_rules.always(
      "submitted_in_own_currency",
      "company",
      """
        not exists (select 1 from submission
          where submission.company = company.code and submission.currency <> company.currency)
        """,
      message: "A company's currency can't change once it has submitted.",
    ),
    db.step(
      "create_heading",
      """
        create table heading (
          code text collate "C" primary key,
          name text not null,
          kind text not null);
        create table mapping (
          company text collate "C" references company,
          local_heading text collate "C",
          group_heading text collate "C" not null references heading,
          primary key (company, local_heading))
        """,
    ),
    db.step(
      "create_rate",
      """
        create table rate (
          month text collate "C",
          from_currency text collate "C",
          to_currency text collate "C",
          rate numeric(19, 10) not null check (rate > 0),
          primary key (month, from_currency, to_currency))
        """,
    ),
    db.step(
      "create_final_statement",
      """
        create table final_statement (
          head text collate "C" references company,
          month text collate "C",
          statement text not null,
          finalized_by text not null,
          finalized_at timestamptz not null,
          primary key (head, month));
        create table final_member (
          head text collate "C",
          month text collate "C",
          company text collate "C",
          primary key (company, month, head),
          foreign key (head, month) references final_statement,
          foreign key (company, month) references submission)
        """,
    ),
    db_rules.on_update("final_never_changes", "final_statement", "false"),
    db_rules.on_delete("final_never_goes", "final_statement", "false"),

    // A row of final_member locks a submission and its lines.
    db_rules.on_update("locked_submission_never_changes", "submission", old_is_open),
    db_rules.on_delete("locked_submission_never_goes", "submission", old_is_open),
    db_rules.on_insert("locked_lines_never_grow", "line", new_is_open),
    db_rules.on_update("locked_line_never_changes", "line", old_is_open),
    db_rules.on_update("line_never_moves_into_lock", "line", new_is_open),
    db_rules.on_delete("locked_line_never_goes", "line", old_is_open),

    db.step("index_final_member", "create index on final_member (head, month)"),

    // Since a final statement never changes, this also keeps each lock from moving or going. It
    // reads the statement in a subquery, because a rule copies the columns that it names directly,
    // which takes seconds for the largest.
    db_rules.always(
      "final_locks_its_columns",
      "final_statement",
      """
        array(select company from final_member
          where final_member.head = final_statement.head
            and final_member.month = final_statement.month
          order by 1)
        = array(select (member ->> 'code') collate "C"
          from json_array_elements((select saved.statement::json -> 'columns' from final_statement saved
            where saved.head = final_statement.head and saved.month = final_statement.month)) member
          order by 1)
        """,
    ),
  ]
}
