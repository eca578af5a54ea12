// Reads a printed plan as an administrator would, with none of the program's own code.

// The cells of one row. `rule` is none if the plan has no such column.
pub data Row {
  action: Text,
  folders: Text,
  scan: Text,
  changes_a_day: Text,
  pace: Text,
  rule: Text?,
  branch: Text,
}

fn row_in(line: Str) -> Row {
  var cells =
    line.split_text("  ").filter(cell => not cell.is_blank()).map(cell => copy cell.trim())
  rule: Text? = if cells.size == 7 { cells.remove(5) } else { none }
  [action, folders, scan, changes_a_day, pace, branch] = cells else panic("bad row: {line}")
  Row { action, folders, scan, changes_a_day, pace, rule, branch }
}

pub fn rows_of(output: Str) -> List<Row> {
  output.lines()
    .filter(line => line.starts_with("watch ") or line.starts_with("rescan "))
    .map(row_in)
}

// Returns the row of the longest listed path that leads to this one.
pub fn row_of(path: Str, rows: [Row]) -> Row {
  var above = path
  loop {
    if rows.first_where(row => row.branch == above) is some(row) { return row }
    above = match above.cut_last('/') {
      (parent, some(_)) => parent
      else => if above == "." { panic("the top isn't listed") } else { "." }
    }
  }
}

// Returns each row's action, folders, rule if it shows one, and branch.
pub fn brief_rows(output: Str) -> List<Text> {
  rows_of(output).map(row => match row.rule {
    some(rule) => "{row.action}, {row.folders}, {rule}, {row.branch}"
    none => "{row.action}, {row.folders}, {row.branch}"
  })
}

// Returns each row's changes a day, pace and branch.
pub fn activity_rows(output: Str) -> List<Text> {
  rows_of(output).map(row => "{row.changes_a_day}, {row.pace}, {row.branch}")
}

// Returns the action and the pace of the row that a folder belongs to.
pub fn verdict_on(path: Str, output: Str) -> Text {
  row = row_of(path, rows_of(output))
  "{row.action}, {row.pace}"
}

// Returns a report without its background rows, and with its columns' padding removed.
pub fn outside_background(output: Str) -> List<Text> {
  output.lines()
    .filter(line => not line.contains(" background "))
    .map(line => line.words().list().join(" "))
}
