// Checks printed plans against a plain model of the cover, the watches and the paces.
import tasks
import server/scenarios { main_host, run_command, write_file }
import ../main { UpToTwelve, with_site }
import ./printed { row_of, rows_of }

// A folder of a generated tree. It changes once every `period` days, or never if that's 0.
data PeriodicFolder { parent: u8, period: Period, phase: u8, is_imported: Bool, is_denied: Bool }

type Period = Int where 0 <= it <= 12
type PeriodicTree = List<PeriodicFolder> where it.size <= 12

fn PeriodicFolder.changes_on(self, day: Int, import_start: Int) -> Bool {
  (@period > 0 and (day + Int(@phase)) % @period == 0)
    or (@is_imported and import_start <= day < import_start + 9)
}

test "a printed plan agrees with a plain reading of the tree" (
  drawn: PeriodicTree,
  import_start: UpToTwelve,
  limit: UpToTwelve,
  reserve: UpToTwelve,
  extra_parts: UpToTwelve,
) with scenarios {
  // The top comes first, and never changes.
  var paths: List<Text> = ["."], readable = [true] + drawn.map(_ => true)
  for n, folder in drawn {
    parent = Int(folder.parent) % (n + 1)
    paths.push(if parent == 0 { "d{n}" } else { "{paths[parent]}/d{n}" })
    readable[n + 1] = readable[parent] and not folder.is_denied
  }

  with_site([("site/file", "")], () => {
    for path in paths[1..] { write_file("site/{path}/file", "") }
    _ = tasks.sleep(1000h + 30m)
    for day in 0..28 {
      _ = tasks.sleep(24h)
      for n, folder in drawn {
        if folder.changes_on(day, import_start) { write_file("site/{paths[n + 1]}/{day}", "") }
      }
    }

    main_host().edit_disk(disk => {
      for n, folder in drawn {
        if folder.is_denied { disk.denied.push("site/{paths[n + 1]}") }
      }
    })

    budget = "--limit {limit + reserve} --reserve {reserve} --parts {1 + extra_parts}"
    result = run_command("site {budget} --scan-load 0.0000001")
    rows = rows_of(result.stdout)
    expect result.exit_code == 0 and rows.size <= 1 + extra_parts

    expect Set.of(rows.map(row => row.branch)).size == rows.size

    var watches = 0
    for row in rows {
      members = List
        .filled_by(paths.size, id => id)
        .filter(id => readable[id] and row_of(paths[id], rows) == row)
      days = List
        .filled_by(28, day => day)
        .count(day => members.any(id => id > 0 and drawn[id - 1].changes_on(day, import_start)))
      per_day = row.changes_a_day.trim_prefix("<").to_float() else panic("it's a number")
      expect members.size > 0 and row.folders == "{members.size}"
      expect row.pace == if days <= 4 { "quiet" } else if days < 14 { "occasional" } else { "busy" }
      expect if days < 14 { per_day <= 0.5 } else { per_day >= 0.5 }
      if row.action == "watch" { watches += members.size }
    }

    expect watches <= limit
    expect result.stdout.contains("Watches: {watches} of {limit + reserve}, with {reserve} set")

    // A plan that watched nothing would keep every rule above.
    if limit >= readable.count(is_readable => is_readable) {
      expect rows.all(row => row.action == "watch")
    }
  })
}
