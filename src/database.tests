// Keeps database.md true of the database that the migrations make.
import sql
import server/test_db
import ./main { with_server }

with main

const page: [u8] = embed "database.md"

fn page_lines() -> List<Text> { page.utf8_lossy().lines().map(line => copy line) }

fn in_database(query: Sql) -> List<Text> {
  test_db.rows(query).map(row => copy (row[0] else panic("the query gives no nulls"))).sorted()
}

test "database.md has each of the tables' columns, with its type" {
  var listed = List<Text>(), heading = ""
  for line in page_lines() {
    if line.strip_prefix("## ") is some(name) { heading = name }
    if line.starts_with("| `") {
      cells = line.split('|').map(cell => cell.trim().replace("`", ""))
      listed.push("{heading}.{cells[1]} {cells[2]}")
    }
  }

  with_server(() => {
    expect listed.sorted() == in_database("""
      select table_name || '.' || column_name || ' '
        || replace(data_type, 'timestamp with time zone', 'timestamptz')
        || case is_nullable when 'YES' then ' or null' else '' end
      from information_schema.columns
      where table_schema = current_schema() and table_name !~ '^(st_|acted_once)'
      """)
  })
}

test "database.md has each rule that holds, and none that has been dropped" {
  listed = page_lines().filter_map(line => copy (try line.strip_prefix("- `")).cut('`').0)

  // server/db_rules keeps a rule by several triggers, which are named after it.
  with_server(() => {
    expect listed.sorted() == in_database("""
      select substring(tgname from '^st_rule_(.*)_[0-9]+$') from pg_trigger where tgname ~ '^st_rule_'
      union
      select conname::text from pg_constraint
      where contype = 'c' and connamespace = current_schema()::regnamespace
        and conrelid::regclass::text !~ '^(st_|acted_once)'
      """)
  })
}
