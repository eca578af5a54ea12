// Options that are extreme, repeated or easy to mistake.
import tasks
import server/scenarios { read_file, read_file_bytes, run_command }
import ../main { backdate_on_machine, five_folders, with_site }
import ./printed { brief_rows }

test "the largest values of the options are handled" with scenarios {
  with_site(() => {
    reserve = each("0", "99%", "2147483646", "2147483647")
    options = "--limit 2147483647 --reserve {reserve} --scan-load 100% --parts {Int.max_value()}"
    expect run_command("site {options}").exit_code == 0
  })
}

test "a second --rules or --history is refused, and no history is written" with scenarios {
  (options, name) = each(
    ("--limit 0 --rules a --rules b --history seen", "--rules"),
    ("--limit 5 --reserve 0 --rules a --rules a", "--rules"),
    ("--limit 0 --history one --history two", "--history"),
  )

  with_site(five_folders + [("a", "watch news\n"), ("b", "background builds\n")], () => {
    result = run_command("site {options}")
    expect result.exit_code == 2 and result.stdout == "" and result.stderr.contains(name)
    for history in ["seen", "one", "two"] {
      expect read_file_bytes(history) is none
      expect run_command("site/news --limit 0 --history {history}").exit_code == 0
    }
  })
}

test "a second --limit replaces the first" with scenarios {
  with_site(five_folders, rules: "watch .\n", () => {
    result = run_command("site --limit 0 --reserve 0 --rules rules --limit 5")
    expect result.exit_code == 0 and brief_rows(result.stdout) == ["watch, 5, watch, ."]
  })
}

// Two values that give different reports, for each option that doesn't name a file.
const settings: List<(Text, Text, Text)> = [
  ("--limit", "2", "3"),
  ("--reserve", "0", "1"),
  ("--scan-load", "1", "2"),
  ("--min-interval", "1h", "2h"),
  ("--parts", "1", "2"),
  ("--dates", "changed", "modified"),
]

// This goes by --help, so it covers the options that are added later.
test "no file that's named twice is dropped, and any other option keeps its last value"
    with scenarios {
  join = each(" ", "=")
  with_site(five_folders + [("a", ""), ("b", "background builds\n")], () => {
    _ = tasks.sleep(1000h)
    backdate_on_machine("site/legal/terms.txt", 900h)
    for line in run_command("--help").stdout.lines() {
      [name, value, ..] = line.words().list() else continue
      if not name.starts_with("--") or name == "--watch-remote" { continue }

      command = "site --limit 2 --reserve 0"
      if value is "FILE" | "PATH" {
        for second in ["a", "b"] {
          result = run_command("{command} {name} a --parts 3 {name}{join}{second}")
          expect result.exit_code == 2 and result.stdout == "" and result.stderr.contains(name)
          expect read_file("a") == ""
        }
      } else {
        (_, first, last) = settings.first_where(known => known.0 == name) else panic("add {name}")
        result = run_command("{command} {name} {first} {name}{join}{last}")
        expect result == run_command("{command} {name} {last}")
        expect result != run_command("{command} {name} {first}")
      }
    }
  })
}

test "a file or a folder that's named like an option is no second use of it" with scenarios {
  with_site([("--rules/a", ""), ("--history", "")], () => {
    result = run_command("--limit 0 --history seen --rules=--history -- --rules")
    expect result.exit_code == 0 and result.stderr == ""
  })
}
