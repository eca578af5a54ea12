// These tests run the real main on a simulated machine.
import sim
import tasks
import time
import zone { LocalTime, Zone }
import server/scenarios {
  CommandResult, check_all_or_nothing, check_concurrent, main_host, read_file, read_file_bytes,
  run_command, write_file,
}
import ./helpers { backdate }
import ./scenes/printed {
  Row, activity_rows, brief_rows, outside_background, row_of, rows_of, verdict_on,
}

// Each file's path and text.
pub type Files = List<(Text, Text)>

// Only this machine's kernel gives a limit, so a command on the others needs `--limit`.
const six_folders: Files = [
  ("/proc/sys/fs/inotify/max_user_watches", "8192\n"),
  ("site/archive/2019/a", ""),
  ("site/archive/2020/a", ""),
  ("site/news/a", ""),
  ("site/private/a", ""),
]

// These two are the trees of the owner's cases.
pub const five_folders: Files = [
  ("site/index.txt", "text\n"),
  ("site/news/today.txt", "text\n"),
  ("site/news/2027/a.txt", "text\n"),
  ("site/legal/terms.txt", "text\n"),
  ("site/builds/a.o", "text\n"),
]

pub const seven_folders: Files = [
  ("site/index.txt", "text\n"),
  ("site/news/today.txt", "text\n"),
  ("site/news/2027/a.txt", "text\n"),
  ("site/legal/terms.txt", "text\n"),
  ("site/builds/cache/a.o", "text\n"),
  ("site/builds/releases/notes.txt", "text\n"),
]

// Runs a test's commands on a machine with these files, and with any rules in the file "rules".
pub fn with_site(files: Files = six_folders, rules: Str? = none, scene: fn()) {
  var all: List<(Str, [u8])> = files.map(file => (file.0[..], file.1.bytes))
  if rules is some(text) { all.push(("rules", text.bytes)) }
  scenarios.run(main, autostart: false, files: all, scene)
}

fn refusal(message: Str) -> CommandResult {
  CommandResult { exit_code: 2, stderr: "watch-budget: {message}\n" }
}

test "the folders are counted" with scenarios {
  with_site(() => {
    expect run_command("site").stdout.starts_with("Surveyed 6 folders in site.")
  })
}

test "a folder that's denied is named, and isn't an error" with scenarios {
  with_site(() => {
    main_host().edit_disk(disk => { disk.denied = ["site/private"] })
    result = run_command("site")
    expect result.exit_code == 0
    expect result.stdout.starts_with("Surveyed 5 folders in site.")
    expect result.stdout.ends_with("1 path couldn't be read:\n  private: access is denied\n")
  })
}

test "after any other error the plan is printed, but the exit code is 1" with scenarios {
  with_site(() => {
    var incomplete = 0
    for calls in 0..40 {
      main_host().edit_disk(disk => { disk.failing_calls = [calls] })
      result = run_command("site")
      if result.exit_code == 0 { expect result.stdout.starts_with("Surveyed 6 folders") }
      if result.exit_code == 1 {
        incomplete += 1
        expect result.stdout.contains("1 path couldn't be read")
        expect result.stderr == "watch-budget: errors left the survey incomplete\n"
      }
    }

    expect incomplete > 0
  })
}

test "the top has to be a folder" with scenarios {
  with_site(() => {
    expect run_command("nowhere") == refusal(`"nowhere": no such file or folder`)
    expect run_command("site/news/a").exit_code == 2
  })
}

test "the limit is the kernel's, less a tenth, unless the options say otherwise" with scenarios {
  with_site(() => {
    expect run_command("site").stdout.contains("6 of 8,192, with 820 set aside")
    expect run_command("site --limit 9 --reserve 2").stdout.contains("6 of 9, with 2 set aside")
  })
}

test "a budget that makes no sense is refused" with scenarios {
  with_site(() => {
    expect run_command("site --limit 3 --reserve 4")
      == refusal("--reserve is more than the limit of 3")
    expect run_command("site {each("--limit -1", "--reserve 100%", "--reserve x")}").exit_code == 2
  })
}

test "a history is only used for its own tree, and no other file is overwritten" with scenarios {
  with_site(() => {
    expect run_command("site --history seen").exit_code == 0
    expect run_command("/here/site/ --history seen").exit_code == 0
    expect run_command("site/news --history seen")
      == refusal("the --history file is the history of another folder")

    write_file("notes", "Dear all,\n")
    expect run_command("site --history notes")
      == refusal("the --history file isn't a history file, or is damaged")
    expect read_file("notes") == "Dear all,\n"
  })
}

pub fn backdate_on_machine(path: Path, age: Duration) {
  main_host().edit_disk(disk => {
    with Fs, Disk, FileInfo, FileControl = edit disk { backdate(path, age) }
  })
}

test "a history doesn't carry an import's old dates into a survey by ctime" with scenarios {
  with_site(() => {
    _ = tasks.sleep(1000h)
    for day in 0..28 {
      write_file("site/archive/{day}.txt", "")
      backdate_on_machine("site/archive/{day}.txt", day * 24h)
    }

    paces = ["changed", "modified", "changed"].map(dates => {
      rows_of(run_command("site --history seen --dates {dates}").stdout)[0].pace
    })

    expect paces == ["quiet", "busy", "quiet"]
  })
}

fn move_batch_into_archive() {
  main_host().edit_disk(disk => {
    with Fs, Disk, FileInfo, FileControl = edit disk {
      expect Fs.rename(:path("staging/batch"), :path("site/archive/batch")) is :done
    }
  })
}

test "a folder that's moved in with weeks of ctimes doesn't make its new branch busy"
    with scenarios {
  with_site(() => {
    _ = tasks.sleep(1000h)
    for day in 0..28 {
      write_file("staging/batch/{day}.txt", "")
      _ = tasks.sleep(24h)
    }

    expect rows_of(run_command("site --history seen").stdout)[0].pace == "quiet"
    move_batch_into_archive()
    for _ in 0..3 {
      _ = tasks.sleep(24h)
      expect activity_rows(run_command("site --history seen").stdout)[0] == "0.1, quiet, ."
    }
  })
}

test "two surveys at once leave the history as one after the other would" with scenarios {
  with_site(() => {
    // The two go by different dates of this file, so each has a change that the other could lose.
    _ = tasks.sleep(1000h)
    backdate_on_machine("site/news/a", 100h)
    check_concurrent("site --history seen", "site --history seen --dates modified")
  })
}

test "whatever fails, the history is the old one or the new one" with scenarios {
  with_site(() => {
    _ = tasks.sleep(2h)
    expect run_command("site --history seen --dates modified").exit_code == 0

    // A survey that meets an error still adds what it did see. The top's date is the one that it
    // can't go on without, so a change there, in the same hour, leaves one possible new history.
    write_file("site/new", "")
    check_all_or_nothing("site --history seen --dates modified")
  })
}

// A survey by ctime also saves what an error hid from it, so the next survey judges the file.
test "whatever fails in a survey by ctime, the next has all that the history knew" with scenarios {
  with_site(() => {
    command = "site --history seen"
    for day in 0..5 {
      _ = tasks.sleep(24h)
      write_file("site/news/a", "{day}")
      expect run_command(command).exit_code == 0
    }

    write_file("site/new", "")
    check_all_or_nothing(command, reads: [command])
  })
}

test "a tree that fits the budget is watched whole" with scenarios {
  with_site(() => {
    expect run_command("site --limit 7 --reserve 1") == CommandResult {
      stdout: """
        Surveyed 6 folders in site. A full scan takes <0.1 ms.

        Action  Folders     Scan  Changes/day  Pace   Branch
        watch         6  <0.1 ms          0.1  quiet  .

        Watches: 6 of 7, with 1 set aside for growth.
        Rescans: 0 s a day, within the 1.2 h allowed.
        Expected delay: 0 s until a change is noticed.

        Raising the limit would gain nothing.

        """,
    }
  })
}

test "the plan says so if even daily rescans take too long" with scenarios {
  with_site(() => {
    output = run_command("site --limit 0 --scan-load 0.000000001%").stdout
    expect output.contains("rescan every 24 h") and output.contains("OVER the")
    expect output.contains("Expected delay: 12 h")
  })
}

test "--parts bounds the plan" with scenarios {
  with_site(() => {
    expect run_command("site --limit 3 --reserve 0").stdout.contains("Watches: 3 of 3")
    expect run_command("site --limit 3 --reserve 0 --parts 1").stdout.contains("Watches: 0 of 3")
    expect run_command("site --parts 0").exit_code == 2
  })
}

// One survey sees a single change of the news, since each save replaces the date of the last.
test "daily surveys find the branch that's busy, and an import doesn't displace it" with scenarios {
  with_site(() => {
    command = "site --limit 2 --reserve 1 --scan-load 0.0000001 --history seen"
    _ = tasks.sleep(1000h)
    for day in 0..20 {
      write_file("site/news/a", "day {day}")
      expect run_command(command).exit_code == 0
      _ = tasks.sleep(24h)
    }

    for n in 0..30 { write_file("site/archive/2020/{n}/file", "") }
    expect run_command(command).stdout == """
      Surveyed 36 folders in site. A full scan takes <0.1 ms.

      Action             Folders     Scan  Changes/day  Pace   Branch
      rescan every 6 h         4  <0.1 ms         <0.1  quiet  .
      rescan every 12 h       31  <0.1 ms          0.1  quiet  archive/2020
      watch                    1  <0.1 ms          0.7  busy   news
      Each folder belongs to the nearest listed branch at or above it.

      Watches: 1 of 2, with 1 set aside for growth.
      Rescans: 0.1 ms a day, within the 0.1 ms allowed.
      Expected delay: 31.4 min until a change is noticed.

      Raised limit  Expected delay      Gain
                 4        30.3 min   1.1 min
                 8        26.4 min     5 min
                37             0 s  31.4 min

      """
  })
}

test "a row that holds only an import counts for less than a busy one" with scenarios {
  sim.set_max_delay(0ms)  // The import fills the last eight days to the hour.
  with_site(() => {
    for n in 0..200 { write_file("site/idle{n}/file", "") }
    write_file("site/wiki/a", "")
    wait_until(in_utc("2027-04-12T00:00"))
    for hour in 0..672 {
      write_file("site/news/{hour}", "")
      if hour % 24 == 0 { write_file("site/wiki/{hour}", "") }
      for n in 0..200 {
        if hour == 480 + n * 192 / 200 { write_file("site/idle{n}/file", "imported") }
      }

      if hour < 671 { _ = tasks.sleep(1h) }
    }

    output = run_command("site --limit 2 --reserve 0 --scan-load 0.001").stdout
    expect activity_rows(output) == ["0.3, occasional, .", "24, busy, news", "1, busy, wiki"]
  })
}

test "a tree on NFS is rescanned, unless the administrator vouches for its watches" with scenarios {
  with_site(() => {
    write_file("/proc/self/mountinfo", "25 1 0:1 / / rw - nfs4 server:/ rw\n")
    output = run_command("site").stdout
    expect output.contains("A watch would miss changes in 6 folders")
    expect output.contains("Watches: 0 of 8,192") and output.contains("would gain nothing")
    expect run_command("site --watch-remote").stdout.contains("Watches: 6 of 8,192")
  })
}

test "the largest values of the options are handled" with scenarios {
  with_site(() => {
    reserve = each("0", "99%", "2147483646", "2147483647")
    options = "--limit 2147483647 --reserve {reserve} --scan-load 100% --parts {Int.max_value()}"
    expect run_command("site {options}").exit_code == 0
  })
}

// A folder of a generated tree. It changes once every `period` days, or never if that's 0.
data PeriodicFolder { parent: u8, period: Period, phase: u8, is_imported: Bool, is_denied: Bool }

type Period = Int where 0 <= it <= 12
type PeriodicTree = List<PeriodicFolder> where it.size <= 12
type UpToTwelve = Int where 0 <= it <= 12

fn PeriodicFolder.changes_on(self, day: Int, import_start: Int) -> Bool {
  (@period > 0 and (day + Int(@phase)) % @period == 0)
    or (@is_imported and import_start <= day < import_start + 9)
}

test "a printed plan agrees with a plain reading of the tree" (
  drawn: PeriodicTree,
  import_start: UpToTwelve,
  limit: UpToTwelve,
  reserve: UpToTwelve,
  extra_parts: UpToTwelve,
) with scenarios {
  // The top comes first, and never changes.
  var paths: List<Text> = ["."], readable = [true] + drawn.map(_ => true)
  for n, folder in drawn {
    parent = Int(folder.parent) % (n + 1)
    paths.push(if parent == 0 { "d{n}" } else { "{paths[parent]}/d{n}" })
    readable[n + 1] = readable[parent] and not folder.is_denied
  }

  with_site([("site/file", "")], () => {
    for path in paths[1..] { write_file("site/{path}/file", "") }
    _ = tasks.sleep(1000h + 30m)
    for day in 0..28 {
      _ = tasks.sleep(24h)
      for n, folder in drawn {
        if folder.changes_on(day, import_start) { write_file("site/{paths[n + 1]}/{day}", "") }
      }
    }

    main_host().edit_disk(disk => {
      for n, folder in drawn {
        if folder.is_denied { disk.denied.push("site/{paths[n + 1]}") }
      }
    })

    budget = "--limit {limit + reserve} --reserve {reserve} --parts {1 + extra_parts}"
    result = run_command("site {budget} --scan-load 0.0000001")
    rows = rows_of(result.stdout)
    expect result.exit_code == 0 and rows.size <= 1 + extra_parts

    expect Set.of(rows.map(row => row.branch)).size == rows.size

    var watches = 0
    for row in rows {
      members = List
        .filled_by(paths.size, id => id)
        .filter(id => readable[id] and row_of(paths[id], rows) == row)
      days = List
        .filled_by(28, day => day)
        .count(day => members.any(id => id > 0 and drawn[id - 1].changes_on(day, import_start)))
      per_day = row.changes_a_day.trim_prefix("<").to_float() else panic("it's a number")
      expect members.size > 0 and row.folders == "{members.size}"
      expect row.pace == if days <= 4 { "quiet" } else if days < 14 { "occasional" } else { "busy" }
      expect if days < 14 { per_day <= 0.5 } else { per_day >= 0.5 }
      if row.action == "watch" { watches += members.size }
    }

    expect watches <= limit
    expect result.stdout.contains("Watches: {watches} of {limit + reserve}, with {reserve} set")

    // A plan that watched nothing would keep every rule above.
    if limit >= readable.count(is_readable => is_readable) {
      expect rows.all(row => row.action == "watch")
    }
  })
}

const every_kind = """
  # What matters here
  auto builds/releases
  watch news

  within 20m legal
  background builds

  """

test "each rule begins a row, which shows its word" with scenarios {
  with_site(seven_folders, rules: every_kind, () => {
    expect run_command("site --rules rules --limit 2 --reserve 0 --parts 1") == CommandResult {
      stdout: """
        Surveyed 7 folders in site. A full scan takes <0.1 ms.

        Action              Folders     Scan  Changes/day  Pace   Rule        Branch
        rescan every 1 min        1  <0.1 ms         <0.1  quiet  auto        .
        rescan every 24 h         2  <0.1 ms         <0.1  quiet  background  builds
        rescan every 1 min        1  <0.1 ms         <0.1  quiet  auto        builds/releases
        rescan every 1 min        1  <0.1 ms         <0.1  quiet  within      legal
        watch                     2  <0.1 ms         <0.1  quiet  watch       news
        Each folder belongs to the nearest listed branch at or above it.

        Watches: 2 of 2, with 0 set aside for growth.
        Rescans: 4.3 ms a day, within the 1.2 h allowed.
        Expected delay: 20.5 s until a change is noticed.

        Raised limit  Expected delay    Gain
                   4           6.8 s  13.6 s
                   5             0 s  20.5 s

        """,
    }
  })
}

test "background folders take no watches, and no raised limit counts them" with scenarios {
  with_site(seven_folders, rules: "background builds\nwatch .\n", () => {
    result = run_command("site --rules rules --limit 4 --reserve 0")
    expect result.exit_code == 0 and result.stderr == ""
    expect brief_rows(result.stdout)
      == ["watch, 4, watch, .", "rescan every 24 h, 3, background, builds"]
    expect result.stdout.contains("Expected delay: 0 s")
      and result.stdout.contains("would gain nothing")
  })
}

test "a tree that's all background has no delay to expect" with scenarios {
  with_site(seven_folders, rules: "background .", () => {
    output = run_command("site --rules rules --limit {each(0, 100)}").stdout
    expect brief_rows(output) == ["rescan every 24 h, 7, background, ."]
    expect output.contains("Expected delay: 0 s") and output.contains("would gain nothing")
  })
}

test "an empty file of rules still gives the column" with scenarios {
  with_site(seven_folders, rules: "", () => {
    expect brief_rows(run_command("site --rules rules --limit 100").stdout) == ["watch, 7, auto, ."]
  })
}

test "rules outrank the scan load, and the plan says so" with scenarios {
  with_site(seven_folders, rules: "within 20m legal\n", () => {
    result =
      run_command("site --rules rules --limit 0 --reserve 0 --parts 1 --scan-load 0.00000001%")
    expect result.exit_code == 0
    expect brief_rows(result.stdout)
      == ["rescan every 24 h, 6, auto, .", "rescan every 15 min, 1, within, legal"]
    expect result.stdout.contains(
      "OVER the <0.1 ms allowed, though each row is rescanned as rarely as its rule permits.\n"
    )
  })
}

test "a rule for no readable folder is named, and the plan is printed without it" with scenarios {
  with_site(seven_folders, rules: "background builds\nwatch nwes\n", () => {
    result = run_command("site --rules rules --limit 4 --reserve 0")
    expect result.exit_code == 1
    expect brief_rows(result.stdout)
      == ["watch, 4, auto, .", "rescan every 24 h, 3, background, builds"]
    expect result.stderr
      == "watch-budget: line 2 of the --rules file has no effect: nwes is no readable folder\n"

    main_host().edit_disk(disk => { disk.denied = ["site/builds"] })
    denied = run_command("site --rules rules --limit 4 --reserve 0")
    expect denied.exit_code == 1 and brief_rows(denied.stdout) == ["watch, 4, auto, ."]
    expect denied.stderr.contains("line 1 ") and denied.stderr.contains("line 2 ")
  })
}

test "a bad file of rules is refused, and no history is written" with scenarios {
  (rules, complaint) = each(
    ("# Too slow\n\nwithin 25h legal\n", "needs a time in whole minutes or hours, from 1m to 24h"),
    ("watch news\nbackground builds\nauto news\n", "is a second rule for the same path"),
  )

  with_site(seven_folders, rules, () => {
    expect run_command("site --rules rules --limit 100 --history seen")
      == refusal("line 3 of the --rules file {complaint}")
    expect run_command("site --rules nowhere --limit 100 --history seen")
      == refusal(`"nowhere": no such file or folder`)
    expect read_file_bytes("seen") is none
  })
}

test "watch rules that don't fit are refused with the lowest limit that would do" with scenarios {
  with_site(seven_folders, rules: every_kind, () => {
    expect run_command("site --rules rules --limit 2 --history seen")
      == refusal("the watch rules reach 2 folders, which takes --limit 3")
    expect run_command("site --rules rules --limit 3").exit_code == 0

    // The history is the one that a survey with no rules saves.
    expect run_command("site --limit 2 --history plain").exit_code == 0
    expect read_file_bytes("seen") is some(saved) and saved == read_file_bytes("plain")
  })
}

test "a rule's path may have inner spaces and escapes" with scenarios {
  files: Files = [
    ("site/board papers/2027/a.txt", "text\n"),
    ("site/ odd/a.txt", "text\n"),
    ("site/other/a.txt", "text\n"),
  ]

  with_site(files, rules: "  watch board papers  \nwatch \\x20odd\n", () => {
    expect run_command("site --rules rules --limit 7 --reserve 5")
      == refusal("the watch rules reach 3 folders, which takes --limit 8")
  })
}

test "a watch rule on a remote folder is refused before the limit is looked at" with scenarios {
  with_site(seven_folders, rules: every_kind, () => {
    write_file("/proc/self/mountinfo", "25 1 0:1 / / rw - nfs4 server:/ rw\n")
    expect run_command("site --rules rules --limit {each(0, 100)} --history seen")
      == refusal("a watch rule reaches the remote folder news, which takes --watch-remote")
    expect read_file_bytes("seen") is not none
    expect run_command("site --rules rules --limit 100 --watch-remote").stdout
      .contains("Watches: 5 of")
  })
}

test "--min-interval sets the rows, the rescans, the delay and the gain" with scenarios {
  with_site(seven_folders, () => {
    expect run_command("site --limit 0 --min-interval 15m") == CommandResult {
      stdout: """
        Surveyed 7 folders in site. A full scan takes <0.1 ms.

        Action               Folders     Scan  Changes/day  Pace   Branch
        rescan every 15 min        7  <0.1 ms          0.1  quiet  .

        Watches: 0 of 0, with 0 set aside for growth.
        Rescans: 0.7 ms a day, within the 1.2 h allowed.
        Expected delay: 7.5 min until a change is noticed.

        Raised limit  Expected delay     Gain
                   8             0 s  7.5 min

        """,
    }
  })
}

test "--min-interval is rounded up to a usual interval, and doesn't slow a watch" with scenarios {
  (options, row, verdict, delay) = each(
    ("20m --limit 0", "rescan every 30 min, 7, .", "within", "15 min"),
    ("24h --limit 0", "rescan every 24 h, 7, .", "within", "12 h"),
    ("1h --limit 7 --reserve 0", "watch, 7, .", "within", "0 s"),
    ("2h --limit 0 --scan-load 0.000000001%", "rescan every 24 h, 7, .", "OVER", "12 h"),
  )

  with_site(seven_folders, () => {
    result = run_command("site --min-interval {options}")
    expect result.exit_code == 0 and brief_rows(result.stdout) == [row]
    expect result.stdout.contains(" a day, {verdict} the ")
    expect result.stdout.contains("Expected delay: {delay} until")
  })
}

test "--min-interval leaves watch and background rules as they are" with scenarios {
  with_site(seven_folders, rules: "watch news\nbackground builds\n", () => {
    result = run_command("site --limit 2 --reserve 0 --min-interval 90m --rules rules")
    expect result.exit_code == 0
    expect brief_rows(result.stdout) == [
      "rescan every 2 h, 2, auto, .",
      "rescan every 24 h, 3, background, builds",
      "watch, 2, watch, news",
    ]
    raises = result.stdout.cut_text("Gain\n").1 else panic("a raise would gain")
    expect raises.lines().size == 1 and raises.words().list()[..3] == ["4", "0", "s"]
  })
}

test "--min-interval is 1m by default, as --help says" with scenarios {
  with_site(seven_folders, rules: every_kind, () => {
    command = "site --rules rules --limit 3"
    expect run_command("{command} --min-interval 1m") == run_command(command)
    expect run_command("--help").stdout
      .lines()
      .any(line => line.contains("--min-interval TIME") and line.ends_with("24h (1m by default)"))
  })
}

test "a bad --min-interval is refused, and no history is written" with scenarios {
  time = each("25h", "15", "0m", "1441m", "900s", "1.5h", "1h30m", "1d", "-5m", "+5m", "15M", "m")
  with_site(seven_folders, () => {
    result = run_command("site --limit 0 --history seen --min-interval {time}")
    expect result.exit_code == 2 and result.stdout == ""
    expect result.stderr.contains("--min-interval") and result.stderr.contains("from 1m to 24h")
    expect read_file_bytes("seen") is none
  })
}

test "a within rule with no interval left is kept by a watch, or else refused" with scenarios {
  with_site(seven_folders, rules: every_kind, () => {
    command = "site --rules rules --reserve 0 --min-interval {each("20m", "1h")}"
    cause = "--min-interval leaves no interval that keeps the within rule for legal"
    expect run_command("{command} --limit 2 --history seen")
      == refusal("{cause}, so the rules need watches for 3 folders, which takes --limit 3")
    expect read_file_bytes("seen") is not none

    result = run_command("{command} --limit 3")
    expect result.exit_code == 0 and brief_rows(result.stdout).has("watch, 1, within, legal")
  })
}

test "a remote folder's within rule needs an interval, or --watch-remote" with scenarios {
  with_site(seven_folders, rules: "within 20m legal\n", () => {
    write_file("/proc/self/mountinfo", "25 1 0:1 / / rw - nfs4 server:/ rw\n")
    command = "site --rules rules --limit 100 --min-interval"
    cause = "--min-interval leaves no interval that keeps the within rule for legal"
    expect brief_rows(run_command("{command} 15m").stdout)
      .has("rescan every 15 min, 1, within, legal")
    expect run_command("{command} 16m")
      == refusal("{cause}, and watching that remote folder takes --watch-remote")
    expect brief_rows(run_command("{command} 16m --watch-remote").stdout)
      .has("watch, 1, within, legal")
  })
}

// A folder of a generated tree, with the rule that names it.
data RuledFolder { parent: u8, rule: Asked?, is_recent: Bool }

type Asked = watch | background | auto | within(Minutes)
type Minutes = Int where 1 <= it <= 1440
type RuledTree = List<RuledFolder> where 1 <= it.size <= 12

// The usual intervals as a plan words them, and in minutes.
const usual: List<(Text, Int)> = [
  ("1 min", 1),
  ("2 min", 2),
  ("5 min", 5),
  ("15 min", 15),
  ("30 min", 30),
  ("1 h", 60),
  ("2 h", 120),
  ("6 h", 360),
  ("12 h", 720),
  ("24 h", 1440),
]

fn Asked.word(self) -> Str {
  match self {
    :watch => "watch"
    :background => "background"
    :auto => "auto"
    :within(_) => "within"
  }
}

// The most minutes that a rule permits between rescans.
fn Asked.most(self) -> Int {
  match self {
    :watch => 0
    :within(time) => time
    :background | :auto => 1440
  }
}

// The minutes between a row's rescans, which are 0 if it's watched.
fn minutes_of(row: Row) -> Int {
  if row.action == "watch" { return 0 }

  (usual.first_where(known => row.action == "rescan every {known.0}") else panic("it's usual")).1
}

// The simulated disk takes a microsecond to list a folder.
test "a printed plan gives every folder what its nearest rule asks" (
  drawn: RuledTree,
  limit: UpToTwelve,
  reserve: UpToTwelve,
  extra_parts: UpToTwelve,
  doublings: UpToTwelve,
  min_interval: Minutes,
) with scenarios {
  var paths: List<Text> = ["."]
  var asked: List<Asked> = [drawn[0].rule else :auto]
  var lines = List<Text>()
  for id in 1..drawn.size {
    parent = Int(drawn[id].parent) % id
    paths.push(if parent == 0 { "d{id}" } else { "{paths[parent]}/d{id}" })
    asked.push(drawn[id].rule else asked[parent])
  }

  for id, folder in reverse drawn {
    rule = folder.rule else continue
    lines.push(
      "{rule.word()} {if rule is :within(minutes) { "{minutes}m " } else { "" }}{paths[id]}"
    )
  }

  (least, option) = each((1, ""), (Int(min_interval), " --min-interval {min_interval}m"))
  allowance = 1 << doublings
  load = (F64(allowance) / 864e6).to_fixed(15)
  budget =
    "--limit {limit + reserve} --reserve {reserve} --parts {1 + extra_parts} --scan-load {load}"
  with_site([("site/file", "")], rules: lines.join("\n"), () => {
    for path in paths[1..] { write_file("site/{path}/file", "") }
    _ = tasks.sleep(1000h)
    for id in 1..drawn.size {
      if drawn[id].is_recent { write_file("site/{paths[id]}/file", "new") }
    }

    result = run_command("site --rules rules {budget}{option}")
    needed = asked.count(rule => not usual.any(known => least <= known.1 <= rule.most()))
    if needed > limit {
      expect result.exit_code == 2 and result.stdout == ""
      expect result.stderr.ends_with(" --limit {needed + reserve}\n")
      return
    }

    rows = rows_of(result.stdout)
    is_over = result.stdout.contains(" a day, OVER ")
    expect result.exit_code == 0 and result.stderr == ""
    expect rows.size <= 1 + extra_parts + drawn[1..].count(folder => folder.rule is not none)

    var counts = Map<Text, Int>(), watches = 0, scanning = 0
    for id, rule in asked {
      row = row_of(paths[id], rows)
      minutes = minutes_of(row)
      counts.increment(row.branch)
      if minutes == 0 { watches += 1 } else { scanning += 1440 / minutes }

      expect row.rule == rule.word()
      if drawn[id].rule is not none { expect row.branch == paths[id] }
      if drawn[id].rule is none and rule is :watch | :background { expect row.branch != paths[id] }

      if rule == :background { expect minutes == 1440 }

      most = rule.most()
      expect minutes == 0 or least <= minutes <= most
      if is_over and minutes > 0 { expect not usual.any(known => minutes < known.1 <= most) }
    }

    expect counts.size == rows.size
    expect rows.all(row => row.folders == "{counts.get(row.branch) else 0}")
    expect watches <= limit and is_over == (scanning > allowance)

    urgent = asked.count(rule => rule is :watch | :within(_))
    if urgent <= limit and asked.size - urgent <= allowance { expect not is_over }

    watchable = asked.count(rule => rule != :background)
    if watchable <= limit {
      expect watches == watchable and result.stdout.ends_with("would gain nothing.\n")
    } else {
      last_raise = result.stdout.lines().last() else panic("there's a plan")
      expect last_raise.words().list()[..3] == ["{watchable + reserve}", "0", "s"]
    }
  })
}

fn wait_until(moment: Moment) { _ = tasks.sleep(moment - Clock.now()) }

fn in_utc(clock: Str) -> Moment { time.parse("{clock}:00Z") else panic("it's a time") }

test "a branch that changed on nine dates isn't busy at midday" with scenarios {
  with_site(() => {
    for hour in 0..21 * 24 {
      now = in_utc("2027-04-13T09:30") + hour * 1h
      wait_until(now)
      is_work = time.date(now).day is 14 | 16 | 21 | 23 and hour % 24 < 8
      is_import = in_utc("2027-04-27T09:30") <= now <= in_utc("2027-05-01T16:30")
      if is_work or is_import { write_file("site/archive/{hour}", "") }
      if hour % 24 == 0 { write_file("site/news/{hour}", "") }
    }

    for clock in ["12:30", "20:30"] {
      wait_until(in_utc("2027-05-04T{clock}"))
      output = run_command("site --limit 1 --reserve 0").stdout
      expect verdict_on("archive", output) == "rescan every 1 min, occasional"
      expect verdict_on("news", output) == "watch, busy"
    }
  })
}

// A time zone, which may have summer time from the last Sunday of April to that of May.
data Place { minutes_east: MinutesEast, has_summer_time: Bool }

type MinutesEast = Int where -12 * 60 <= it <= 14 * 60
type MinuteOfDay = Int where 0 <= it < 24 * 60

fn Place.setting(self) -> Text {
  minutes = @minutes_east.abs()
  offset = "{if @minutes_east > 0 { "-" } else { "" }}{minutes / 60}:{(minutes % 60).zero_pad(2)}"
  "STD{offset}{if @has_summer_time { "SUM,M4.5.0,M5.5.0/3" } else { "" }}"
}

// When the place's clocks show this minute, on the date that's this many days after 1 April.
fn Place.moment(self, day: Int, minute: MinuteOfDay) -> Moment {
  midnight = Zone.new_utc().to_local(in_utc("2027-04-01T00:00"))
  clock: LocalTime = midnight.plus(day * 24h + minute * 1m) else panic("it's in 2027")
  match (zone.parse_posix(@setting()) else panic("it's a zone")).to_moment(clock) {
    :unique(moment) | :ambiguous(moment, _) | :skipped(_, moment) => moment
  }
}

test "a pace counts the last 28 dates, wherever and whenever the surveys run" (
  place: Place,
  elsewhere: Place,
  first_day: u8,
  work_minute: MinuteOfDay,
  survey_minute: MinuteOfDay,
) with scenarios {
  sim.set_max_delay(0ms)
  has_history = each(false, true)
  today = 28 + Int(first_day) % 60
  paces: List<(Int, Str)> = [(4, "quiet"), (5, "occasional"), (13, "occasional"), (14, "busy")]
  rules = paces.map(((dates, _)) => "auto {dates}").join("\n")
  with_site([], rules, () => {
    for (dates, _) in paces { write_file("site/{dates}/file", "") }

    // Each branch works on a date that's just too old, and then on every other one.
    for age in reverse 0..=28 {
      worked = paces.filter(((dates, _)) => age == 28 or (age % 2 == 1 and 27 - age < 2 * dates))
      if worked.is_empty() { continue }

      for minute in [0, work_minute, 24 * 60 - 1] {
        wait_until(place.moment(today - age, minute))
        name = if has_history { "{minute}" } else { "{age}-{minute}" }
        for (dates, _) in worked { write_file("site/{dates}/{name}", "{age}") }
      }

      if has_history {
        expect run_command("TZ={elsewhere.setting()} site --limit 9 --history seen").exit_code == 0
      }
    }

    wait_until(place.moment(today, survey_minute))
    output = run_command("TZ={place.setting()} site --limit 9 --rules rules --history seen").stdout
    for (dates, pace) in paces { expect verdict_on("{dates}", output) == "watch, {pace}" }
  })
}

test "an unknown zone is refused, and no history is written" with scenarios {
  with_site(() => {
    result = run_command("TZ={each("Mars/Olympus", "Nowhere", "+5")} site --history seen")
    expect result.exit_code == 2 and result.stdout == "" and result.stderr.contains("time zone")
    expect read_file_bytes("seen") is none
  })
}

// Runs a command while the disk's calls with these numbers fail.
fn run_failing(command: Str, calls: [Int]) -> CommandResult {
  main_host().edit_disk(disk => { disk.failing_calls = copy calls })
  result = run_command(command)
  main_host().edit_disk(disk => { disk.failing_calls = [] })
  result
}

fn names_error_at(result: CommandResult, path: Str) -> Bool {
  result.stdout.contains("\n  {path}: ")
}

// Returns the first call whose failure makes a survey with a history name this path.
fn call_that_reads(path: Str) -> Int {
  command = "site --history probe --limit 1"
  expect run_command(command).exit_code == 0
  for call in 0..100 {
    if names_error_at(run_failing(command, [call]), path) { return call }
  }

  panic("the survey reads {path} early")
}

test "an error elsewhere doesn't let a folder that's moved in count as busy" with scenarios {
  (first_error, last_error) = each((21, 21), (7, 42))
  with_site(() => {
    write_file("site/a-broken/a", "")
    _ = tasks.sleep(1000h)
    for day in 0..=42 {
      write_file("site/news/{day}", "")
      if day <= 28 { write_file("staging/batch/{day}", "") }
      if day == 28 { move_batch_into_archive() }

      if day % 7 == 0 {
        calls: List<Int> = if first_error <= day <= last_error {
          [call_that_reads("a-broken")]
        } else {
          []
        }

        result = run_failing("site --history seen --limit 1 --reserve 0", calls)
        expect result.exit_code == calls.size
        if day >= 28 {
          expect not verdict_on("archive/batch", result.stdout).ends_with("busy")
          expect verdict_on("news", result.stdout) == "watch, busy"
        }
      }

      _ = tasks.sleep(24h)
    }
  })
}

type Call = Int where 0 <= it < 80
type Calls = List<Call> where it.size <= 2

// Two histories are kept of one tree, and only the surveys for one of them meet errors.
test "errors outside its branch do nothing for an import, and lose no real work" (
  weekly_errors: [Calls; 5],
  lasting_errors: Calls,
  arrival: u8,
) with scenarios {
  // Every file is there from the start, so the same call fails on the same path from week to week.
  workplaces = [".", "a", "a/b", "archive", "archive/own"]
  rules = "auto a\nauto a/b\nauto archive\nauto archive/own\n"
  with_site([], rules, () => {
    for folder in workplaces {
      for week in 0..6 { write_file("site/{folder}/{week}", "") }
    }

    for _ in 0..40 {
      _ = tasks.sleep(24h)
      write_file("staging/batch/{Clock.now().seconds()}", "")
    }

    command = "site --rules rules --limit 1 --reserve 0 --history"
    for history in ["clean", "troubled"] { _ = run_command("{command} {history}") }

    move_week = Int(arrival) % 6
    for week in 0..6 {
      for day in 0..7 {
        _ = tasks.sleep(24h)
        if week <= move_week { write_file("staging/batch/{week}-{day}", "") }
        if day < 5 and week >= 2 * (day % 2) { write_file("site/{workplaces[day]}/{week}", "new") }
      }

      if week == move_week { move_batch_into_archive() }
      clean = run_command("{command} clean")
      calls = if week < 5 {
        (weekly_errors[week] + lasting_errors).map(call => Int(call))
      } else {
        []
      }

      // A survey that gives no plan is a missed one, and `archive` is the import's own branch.
      saved = read_file_bytes("troubled") else panic("a survey wrote it")
      var troubled = run_failing("{command} troubled", calls)
      if troubled.exit_code == 2 or names_error_at(troubled, "archive") {
        write_file("troubled", saved)
        troubled = run_command("{command} troubled")
      }

      expect not verdict_on("archive/batch", troubled.stdout).ends_with("busy")
      if troubled.exit_code == 0 { expect troubled == clean }
    }
  })
}

test "builds in background folders don't cost their project its watch" with scenarios {
  outputs = ["proj/build", "proj/dist", "proj/cache"]
  rules = outputs.map(path => "background {path}").join("\n")
  with_site([], rules, () => {
    for site in ["idle", "live"] {
      for path in ["other", "proj/build", "proj/dist", "proj/cache"] {
        write_file("{site}/{path}/file", "")
      }
    }

    _ = tasks.sleep(1000h)
    for age in reverse 0..=24 {
      _ = tasks.sleep(24h)
      for site in ["idle", "live"] {
        if age % 2 == 0 { write_file("{site}/proj/{age}", "") }
        if age % 2 == 1 and age <= 9 { write_file("{site}/other/{age}", "") }
      }

      for path in outputs {
        if age % 2 == 0 { write_file("live/{path}/{age}", "") }
      }
    }

    [idle, live] = ["idle", "live"].map(site => {
      run_command("{site} --rules rules --limit 1 --reserve 0").stdout
    }) else panic("there are two")

    row = row_of("proj", rows_of(live))
    expect row.action == "watch" and row.folders == "1"
    expect row.scan == "<0.1 ms" and row.changes_a_day == "0.5"
    expect outside_background(live)[1..] == outside_background(idle)[1..]
  })
}

test "doubling the limit gives the delay that was promised for it" with scenarios {
  with_site([], () => {
    for n in 0..2 { write_file("site/a/{n}/file", "") }
    for n in 0..18 { write_file("site/b/{n}/file", "") }
    for day in 0..28 {
      for hour in 0..4 {
        wait_until(in_utc("2027-04-12T09:30") + day * 24h + hour * 1h)
        if hour == 0 { write_file("site/a/{day}.txt", "") }
        write_file("site/b/{day}-{hour}.txt", "")
      }
    }

    command = "site --reserve 0 --min-interval 15m --limit"
    first = run_command("{command} 1").stdout
    expect first.contains("Expected delay: 1.5 min")
    expect first.lines().any(line => line.words().list() is ["2", "1.5", "min", "0", "s"])
    expect run_command("{command} 2").stdout.contains("Expected delay: 1.5 min")
  })
}

test "a second --rules or --history is refused, and no history is written" with scenarios {
  (options, name) = each(
    ("--limit 0 --rules a --rules b --history seen", "--rules"),
    ("--limit 5 --reserve 0 --rules a --rules a", "--rules"),
    ("--limit 0 --history one --history two", "--history"),
  )

  with_site(five_folders + [("a", "watch news\n"), ("b", "background builds\n")], () => {
    result = run_command("site {options}")
    expect result.exit_code == 2 and result.stdout == "" and result.stderr.contains(name)
    for history in ["seen", "one", "two"] {
      expect read_file_bytes(history) is none
      expect run_command("site/news --limit 0 --history {history}").exit_code == 0
    }
  })
}

test "a second --limit replaces the first" with scenarios {
  with_site(five_folders, rules: "watch .\n", () => {
    result = run_command("site --limit 0 --reserve 0 --rules rules --limit 5")
    expect result.exit_code == 0 and brief_rows(result.stdout) == ["watch, 5, watch, ."]
  })
}

// Two values that give different reports, for each option that doesn't name a file.
const settings: List<(Text, Text, Text)> = [
  ("--limit", "2", "3"),
  ("--reserve", "0", "1"),
  ("--scan-load", "1", "2"),
  ("--min-interval", "1h", "2h"),
  ("--parts", "1", "2"),
  ("--dates", "changed", "modified"),
]

// This goes by --help, so it covers the options that are added later.
test "no file that's named twice is dropped, and any other option keeps its last value"
    with scenarios {
  join = each(" ", "=")
  with_site(five_folders + [("a", ""), ("b", "background builds\n")], () => {
    _ = tasks.sleep(1000h)
    backdate_on_machine("site/legal/terms.txt", 900h)
    for line in run_command("--help").stdout.lines() {
      [name, value, ..] = line.words().list() else continue
      if not name.starts_with("--") or name == "--watch-remote" { continue }

      command = "site --limit 2 --reserve 0"
      if value is "FILE" | "PATH" {
        for second in ["a", "b"] {
          result = run_command("{command} {name} a --parts 3 {name}{join}{second}")
          expect result.exit_code == 2 and result.stdout == "" and result.stderr.contains(name)
          expect read_file("a") == ""
        }
      } else {
        (_, first, last) = settings.first_where(known => known.0 == name) else panic("add {name}")
        result = run_command("{command} {name} {first} {name}{join}{last}")
        expect result == run_command("{command} {name} {last}")
        expect result != run_command("{command} {name} {first}")
      }
    }
  })
}

test "a file or a folder that's named like an option is no second use of it" with scenarios {
  with_site([("--rules/a", ""), ("--history", "")], () => {
    result = run_command("--limit 0 --history seen --rules=--history -- --rules")
    expect result.exit_code == 0 and result.stderr == ""
  })
}

test "a within rule with no interval left takes the only watch, or is refused with none"
    with scenarios {
  with_site(five_folders, rules: "within 20m legal\n", () => {
    refused = run_command("site --limit 0 --min-interval 20m --rules rules")
    expect refused.exit_code == 2
      and refused.stdout == ""
      and refused.stderr.contains("--min-interval")

    result = run_command("site --limit 1 --reserve 0 --min-interval 20m --rules rules")
    expect result.exit_code == 0
    expect brief_rows(result.stdout)
      == ["rescan every 30 min, 4, auto, .", "watch, 1, within, legal"]
  })
}
