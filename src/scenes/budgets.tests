// How a plan spends its watches, its scan time and its rows, and what a higher limit gains.
import server/scenarios { CommandResult, run_command, write_file }
import ../main { in_utc, refusal, wait_until, with_site }

test "the limit is the kernel's, less a tenth, unless the options say otherwise" with scenarios {
  with_site(() => {
    expect run_command("site").stdout.contains("6 of 8,192, with 820 set aside")
    expect run_command("site --limit 9 --reserve 2").stdout.contains("6 of 9, with 2 set aside")
  })
}

test "a budget that makes no sense is refused" with scenarios {
  with_site(() => {
    expect run_command("site --limit 3 --reserve 4")
      == refusal("--reserve is more than the limit of 3")
    expect run_command("site {each("--limit -1", "--reserve 100%", "--reserve x")}").exit_code == 2
  })
}

test "a tree that fits the budget is watched whole" with scenarios {
  with_site(() => {
    expect run_command("site --limit 7 --reserve 1") == CommandResult {
      stdout: """
        Surveyed 6 folders in site. A full scan takes <0.1 ms.

        Action  Folders     Scan  Changes/day  Pace   Branch
        watch         6  <0.1 ms          0.1  quiet  .

        Watches: 6 of 7, with 1 set aside for growth.
        Rescans: 0 s a day, within the 1.2 h allowed.
        Expected delay: 0 s until a change is noticed.

        Raising the limit would gain nothing.

        """,
    }
  })
}

test "the plan says so if even daily rescans take too long" with scenarios {
  with_site(() => {
    output = run_command("site --limit 0 --scan-load 0.000000001%").stdout
    expect output.contains("rescan every 24 h") and output.contains("OVER the")
    expect output.contains("Expected delay: 12 h")
  })
}

test "--parts bounds the plan" with scenarios {
  with_site(() => {
    expect run_command("site --limit 3 --reserve 0").stdout.contains("Watches: 3 of 3")
    expect run_command("site --limit 3 --reserve 0 --parts 1").stdout.contains("Watches: 0 of 3")
    expect run_command("site --parts 0").exit_code == 2
  })
}

test "doubling the limit gives the delay that was promised for it" with scenarios {
  with_site([], () => {
    for n in 0..2 { write_file("site/a/{n}/file", "") }
    for n in 0..18 { write_file("site/b/{n}/file", "") }
    for day in 0..28 {
      for hour in 0..4 {
        wait_until(in_utc("2027-04-12T09:30") + day * 24h + hour * 1h)
        if hour == 0 { write_file("site/a/{day}.txt", "") }
        write_file("site/b/{day}-{hour}.txt", "")
      }
    }

    command = "site --reserve 0 --min-interval 15m --limit"
    first = run_command("{command} 1").stdout
    expect first.contains("Expected delay: 1.5 min")
    expect first.lines().any(line => line.words().list() is ["2", "1.5", "min", "0", "s"])
    expect run_command("{command} 2").stdout.contains("Expected delay: 1.5 min")
  })
}
