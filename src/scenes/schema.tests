// What the source says is in force is what the migrations leave in Postgres.
import keys
import sql
import server/scenarios
import server/test_db
import ../main { with_server }
import ../shop { fake_keys }

with scenarios
with Keys, keys.KeyChecks = fake_keys()

const rules_file: Str = embed "../database.stet"

// Runs a query that has one column.
fn texts(query: Sql) -> List<Text> {
  test_db.rows(query).map(row => row[0] else panic("it's null"))
}

test "database.stet has every rule that's in force, and no other" {
  with_server(() => {
    written = rules_file.lines().filter_map(line => (try line.strip_prefix("const ")).cut(' ').0)
    in_force = texts(
      "select substr(proname, 9) from pg_proc where starts_with(proname, 'st_rule_') order by 1"
    )
    expect in_force == written.sorted().map(name => Text(name))
  })
}
