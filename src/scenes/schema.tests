// What the source says is in force is what the migrations leave in Postgres.
import keys
import sql
import server/db { Schema }
import server/scenarios
import server/test_db
import ../database { Migrations }
import ../main { with_old_database, with_server }
import ../shop { fake_keys }

with scenarios
with Keys, keys.KeyChecks = fake_keys()

const rules_file: Str = embed "../database.stet"
const tables_file: Sql = embed "../database/tables.sql"

// Runs a query that has one column.
fn texts(query: Sql) -> List<Text> {
  test_db.rows(query).map(row => row[0] else panic("it's null"))
}

test "database.stet has every rule that's in force, and no other" {
  with_server(() => {
    written = rules_file.lines().filter_map(line => (try line.strip_prefix("const ")).cut(' ').0)
    in_force = texts(
      "select substr(proname, 9) from pg_proc where starts_with(proname, 'st_rule_') order by 1"
    )
    expect in_force == written.sorted().map(name => Text(name))
  })
}

// A line for each column, constraint, index and trigger, leaving out the server library's.
const catalog: Sql = """
  create view catalog as
  with ours as (select * from pg_class where relkind = 'r' and relname !~ '^(st_|acted_once)'),
  parts (table_id, definition) as (
    select attrelid, concat_ws(' ', attname, format_type(atttypid, atttypmod), attnotnull, attgenerated,
      pg_get_expr(adbin, adrelid))
    from pg_attribute left join pg_attrdef on (adrelid, adnum) = (attrelid, attnum)
    where attnum > 0 and not attisdropped
    union all select conrelid, conname || ' ' || pg_get_constraintdef(oid) from pg_constraint where contype <> 't'
    union all select indrelid, pg_get_indexdef(indexrelid) from pg_index
    union all select tgrelid, pg_get_triggerdef(oid) || pg_get_functiondef(tgfoid) from pg_trigger
    where not tgisinternal and tgname !~ '^st_')
  select relnamespace::regnamespace::text as schema,
    relname || ': ' || replace(replace(definition, 'public.', ''), 'described.', '') as line
  from ours join parts on table_id = ours.oid
  """

test "tables.sql has the tables that the migrations make" {
  // The migrated tables stand aside while the file makes its own, which are left in `described`.
  setup: [Sql] = [
    "alter schema public rename to migrated; create schema public",
    tables_file,
    "alter schema public rename to described; alter schema migrated rename to public",
    catalog,
  ]
  with_old_database(steps: Migrations.steps.size, setup, () => {
    migrated = texts("select line from catalog where schema = 'public' order by 1")
    expect migrated.has("chain: chain_pkey PRIMARY KEY (id)")
    expect texts("select line from catalog where schema = 'described' order by 1") == migrated
  })
}
