// What --min-interval does to a plan, alone and with rules.
import server/scenarios { CommandResult, read_file_bytes, run_command, write_file }
import ../main { every_kind, five_folders, refusal, seven_folders, with_site }
import ./printed { brief_rows }

test "--min-interval sets the rows, the rescans, the delay and the gain" with scenarios {
  with_site(seven_folders, () => {
    expect run_command("site --limit 0 --min-interval 15m") == CommandResult {
      stdout: """
        Surveyed 7 folders in site. A full scan takes <0.1 ms.

        Action               Folders     Scan  Changes/day  Pace   Branch
        rescan every 15 min        7  <0.1 ms          0.1  quiet  .

        Watches: 0 of 0, with 0 set aside for growth.
        Rescans: 0.7 ms a day, within the 1.2 h allowed.
        Expected delay: 7.5 min until a change is noticed.

        Raised limit  Expected delay     Gain
                   8             0 s  7.5 min

        """,
    }
  })
}

test "--min-interval is rounded up to a usual interval, and doesn't slow a watch" with scenarios {
  (options, row, verdict, delay) = each(
    ("20m --limit 0", "rescan every 30 min, 7, .", "within", "15 min"),
    ("24h --limit 0", "rescan every 24 h, 7, .", "within", "12 h"),
    ("1h --limit 7 --reserve 0", "watch, 7, .", "within", "0 s"),
    ("2h --limit 0 --scan-load 0.000000001%", "rescan every 24 h, 7, .", "OVER", "12 h"),
  )

  with_site(seven_folders, () => {
    result = run_command("site --min-interval {options}")
    expect result.exit_code == 0 and brief_rows(result.stdout) == [row]
    expect result.stdout.contains(" a day, {verdict} the ")
    expect result.stdout.contains("Expected delay: {delay} until")
  })
}

test "--min-interval is 1m by default, as --help says" with scenarios {
  with_site(seven_folders, rules: every_kind, () => {
    command = "site --rules rules --limit 3"
    expect run_command("{command} --min-interval 1m") == run_command(command)
    expect run_command("--help").stdout
      .lines()
      .any(line => line.contains("--min-interval TIME") and line.ends_with("24h (1m by default)"))
  })
}

test "a bad --min-interval is refused, and no history is written" with scenarios {
  time = each("25h", "15", "0m", "1441m", "900s", "1.5h", "1h30m", "1d", "-5m", "+5m", "15M", "m")
  with_site(seven_folders, () => {
    result = run_command("site --limit 0 --history seen --min-interval {time}")
    expect result.exit_code == 2 and result.stdout == ""
    expect result.stderr.contains("--min-interval") and result.stderr.contains("from 1m to 24h")
    expect read_file_bytes("seen") is none
  })
}

test "--min-interval leaves watch and background rules as they are" with scenarios {
  with_site(seven_folders, rules: "watch news\nbackground builds\n", () => {
    result = run_command("site --limit 2 --reserve 0 --min-interval 90m --rules rules")
    expect result.exit_code == 0
    expect brief_rows(result.stdout) == [
      "rescan every 2 h, 2, auto, .",
      "rescan every 24 h, 3, background, builds",
      "watch, 2, watch, news",
    ]
    raises = result.stdout.cut_text("Gain\n").1 else panic("a raise would gain")
    expect raises.lines().size == 1 and raises.words().list()[..3] == ["4", "0", "s"]
  })
}

test "a within rule with no interval left is kept by a watch, or else refused" with scenarios {
  with_site(seven_folders, rules: every_kind, () => {
    command = "site --rules rules --reserve 0 --min-interval {each("20m", "1h")}"
    cause = "--min-interval leaves no interval that keeps the within rule for legal"
    expect run_command("{command} --limit 2 --history seen")
      == refusal("{cause}, so the rules need watches for 3 folders, which takes --limit 3")
    expect read_file_bytes("seen") is not none

    result = run_command("{command} --limit 3")
    expect result.exit_code == 0 and brief_rows(result.stdout).has("watch, 1, within, legal")
  })
}

test "a within rule with no interval left takes the only watch, or is refused with none"
    with scenarios {
  with_site(five_folders, rules: "within 20m legal\n", () => {
    refused = run_command("site --limit 0 --min-interval 20m --rules rules")
    expect refused.exit_code == 2
      and refused.stdout == ""
      and refused.stderr.contains("--min-interval")

    result = run_command("site --limit 1 --reserve 0 --min-interval 20m --rules rules")
    expect result.exit_code == 0
    expect brief_rows(result.stdout)
      == ["rescan every 30 min, 4, auto, .", "watch, 1, within, legal"]
  })
}

test "a remote folder's within rule needs an interval, or --watch-remote" with scenarios {
  with_site(seven_folders, rules: "within 20m legal\n", () => {
    write_file("/proc/self/mountinfo", "25 1 0:1 / / rw - nfs4 server:/ rw\n")
    command = "site --rules rules --limit 100 --min-interval"
    cause = "--min-interval leaves no interval that keeps the within rule for legal"
    expect brief_rows(run_command("{command} 15m").stdout)
      .has("rescan every 15 min, 1, within, legal")
    expect run_command("{command} 16m")
      == refusal("{cause}, and watching that remote folder takes --watch-remote")
    expect brief_rows(run_command("{command} 16m --watch-remote").stdout)
      .has("watch, 1, within, legal")
  })
}
