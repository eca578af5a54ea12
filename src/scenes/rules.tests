// What --rules does to a plan, and when it's refused.
import tasks
import server/scenarios { CommandResult, main_host, read_file_bytes, run_command, write_file }
import ../main { Files, every_kind, five_folders, refusal, seven_folders, with_site }
import ./printed { brief_rows, outside_background, row_of, rows_of }

test "each rule begins a row, which shows its word" with scenarios {
  with_site(seven_folders, rules: every_kind, () => {
    expect run_command("site --rules rules --limit 2 --reserve 0 --parts 1") == CommandResult {
      stdout: """
        Surveyed 7 folders in site. A full scan takes <0.1 ms.

        Action              Folders     Scan  Changes/day  Pace   Rule        Branch
        rescan every 1 min        1  <0.1 ms         <0.1  quiet  auto        .
        rescan every 24 h         2  <0.1 ms         <0.1  quiet  background  builds
        rescan every 1 min        1  <0.1 ms         <0.1  quiet  auto        builds/releases
        rescan every 1 min        1  <0.1 ms         <0.1  quiet  within      legal
        watch                     2  <0.1 ms         <0.1  quiet  watch       news
        Each folder belongs to the nearest listed branch at or above it.

        Watches: 2 of 2, with 0 set aside for growth.
        Rescans: 4.3 ms a day, within the 1.2 h allowed.
        Expected delay: 20.5 s until a change is noticed.

        Raised limit  Expected delay    Gain
                   4           6.8 s  13.6 s
                   5             0 s  20.5 s

        """,
    }
  })
}

test "an empty file of rules still gives the column" with scenarios {
  with_site(seven_folders, rules: "", () => {
    expect brief_rows(run_command("site --rules rules --limit 100").stdout) == ["watch, 7, auto, ."]
  })
}

test "rules outrank the scan load, and the plan says so" with scenarios {
  with_site(seven_folders, rules: "within 20m legal\n", () => {
    result =
      run_command("site --rules rules --limit 0 --reserve 0 --parts 1 --scan-load 0.00000001%")
    expect result.exit_code == 0
    expect brief_rows(result.stdout)
      == ["rescan every 24 h, 6, auto, .", "rescan every 15 min, 1, within, legal"]
    expect result.stdout.contains(
      "OVER the <0.1 ms allowed, though each row is rescanned as rarely as its rule permits.\n"
    )
  })
}

test "background folders take no watches, and no raised limit counts them" with scenarios {
  with_site(seven_folders, rules: "background builds\nwatch .\n", () => {
    result = run_command("site --rules rules --limit 4 --reserve 0")
    expect result.exit_code == 0 and result.stderr == ""
    expect brief_rows(result.stdout)
      == ["watch, 4, watch, .", "rescan every 24 h, 3, background, builds"]
    expect result.stdout.contains("Expected delay: 0 s")
      and result.stdout.contains("would gain nothing")
  })
}

test "a tree that's all background has no delay to expect" with scenarios {
  with_site(seven_folders, rules: "background .", () => {
    output = run_command("site --rules rules --limit {each(0, 100)}").stdout
    expect brief_rows(output) == ["rescan every 24 h, 7, background, ."]
    expect output.contains("Expected delay: 0 s") and output.contains("would gain nothing")
  })
}

test "builds in background folders don't cost their project its watch" with scenarios {
  outputs = ["proj/build", "proj/dist", "proj/cache"]
  rules = outputs.map(path => "background {path}").join("\n")
  with_site([], rules, () => {
    for site in ["idle", "live"] {
      for path in ["other", "proj/build", "proj/dist", "proj/cache"] {
        write_file("{site}/{path}/file", "")
      }
    }

    _ = tasks.sleep(1000h)
    for age in reverse 0..=24 {
      _ = tasks.sleep(24h)
      for site in ["idle", "live"] {
        if age % 2 == 0 { write_file("{site}/proj/{age}", "") }
        if age % 2 == 1 and age <= 9 { write_file("{site}/other/{age}", "") }
      }

      for path in outputs {
        if age % 2 == 0 { write_file("live/{path}/{age}", "") }
      }
    }

    [idle, live] = ["idle", "live"].map(site => {
      run_command("{site} --rules rules --limit 1 --reserve 0").stdout
    }) else panic("there are two")

    row = row_of("proj", rows_of(live))
    expect row.action == "watch" and row.folders == "1"
    expect row.scan == "<0.1 ms" and row.changes_a_day == "0.5"
    expect outside_background(live)[1..] == outside_background(idle)[1..]
  })
}

test "a rule's path may have inner spaces and escapes" with scenarios {
  files: Files = [
    ("site/board papers/2027/a.txt", "text\n"),
    ("site/ odd/a.txt", "text\n"),
    ("site/other/a.txt", "text\n"),
  ]

  with_site(files, rules: "  watch board papers  \nwatch \\x20odd\n", () => {
    expect run_command("site --rules rules --limit 7 --reserve 5")
      == refusal("the watch rules reach 3 folders, which takes --limit 8")
  })
}

test "a rule for no readable folder is named, and the plan is printed without it" with scenarios {
  with_site(seven_folders, rules: "background builds\nwatch nwes\n", () => {
    result = run_command("site --rules rules --limit 4 --reserve 0")
    expect result.exit_code == 1
    expect brief_rows(result.stdout)
      == ["watch, 4, auto, .", "rescan every 24 h, 3, background, builds"]
    expect result.stderr
      == "watch-budget: line 2 of the --rules file has no effect: nwes is no readable folder\n"

    main_host().edit_disk(disk => { disk.denied = ["site/builds"] })
    denied = run_command("site --rules rules --limit 4 --reserve 0")
    expect denied.exit_code == 1 and brief_rows(denied.stdout) == ["watch, 4, auto, ."]
    expect denied.stderr.contains("line 1 ") and denied.stderr.contains("line 2 ")
  })
}

test "a bad file of rules is refused, and no history is written" with scenarios {
  (rules, complaint) = each(
    ("# Too slow\n\nwithin 25h legal\n", "needs a time in whole minutes or hours, from 1m to 24h"),
    ("watch news\nbackground builds\nauto news\n", "is a second rule for the same path"),
  )

  with_site(seven_folders, rules, () => {
    expect run_command("site --rules rules --limit 100 --history seen")
      == refusal("line 3 of the --rules file {complaint}")
    expect run_command("site --rules nowhere --limit 100 --history seen")
      == refusal(`"nowhere": no such file or folder`)
    expect read_file_bytes("seen") is none
  })
}

test "a second spelling of a path, or a final slash, is refused by its line" with scenarios {
  (rules, line) = each(("watch news\nauto \\x6eews\n", 2), ("watch legal\n\nwatch news/\n", 3))
  with_site(five_folders, rules, () => {
    result = run_command("site --limit 100 --rules rules")
    expect result.exit_code == 2 and result.stdout == "" and result.stderr.contains("line {line} ")
  })
}

test "watch rules that don't fit are refused with the lowest limit that would do" with scenarios {
  with_site(seven_folders, rules: every_kind, () => {
    expect run_command("site --rules rules --limit 2 --history seen")
      == refusal("the watch rules reach 2 folders, which takes --limit 3")
    expect run_command("site --rules rules --limit 3").exit_code == 0

    // The history is the one that a survey with no rules saves.
    expect run_command("site --limit 2 --history plain").exit_code == 0
    expect read_file_bytes("seen") is some(saved) and saved == read_file_bytes("plain")
  })
}

test "a refusal for too few watches still names a rule that has no effect" with scenarios {
  with_site(five_folders, rules: "watch .\nbackground biulds\n", () => {
    result = run_command("site --limit 4 --reserve 0 --rules rules")
    expect result.exit_code == 2 and result.stdout == ""
    expect result.stderr.contains("line 2") and result.stderr.contains("--limit 5")
  })
}

test "the limit in a refusal allows for a percentage that's set aside" with scenarios {
  with_site(five_folders, rules: "\u{feff}watch\tnews\r\n", () => {
    expect run_command("site --limit 2 --reserve 34% --rules rules")
      == refusal("the watch rules reach 2 folders, which takes --limit 4")
  })
}

test "a watch rule on a remote folder is refused before the limit is looked at" with scenarios {
  with_site(seven_folders, rules: every_kind, () => {
    write_file("/proc/self/mountinfo", "25 1 0:1 / / rw - nfs4 server:/ rw\n")
    expect run_command("site --rules rules --limit {each(0, 100)} --history seen")
      == refusal("a watch rule reaches the remote folder news, which takes --watch-remote")
    expect read_file_bytes("seen") is not none
    expect run_command("site --rules rules --limit 100 --watch-remote").stdout
      .contains("Watches: 5 of")
  })
}
