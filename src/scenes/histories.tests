// What --history remembers, and that no crash, error or other survey spoils it.
import tasks
import server/scenarios {
  check_all_or_nothing, check_concurrent, read_file, run_command, write_file,
}
import ../main { backdate_on_machine, five_folders, refusal, with_site }
import ./printed { brief_rows, rows_of }

// One survey sees a single change of the news, since each save replaces the date of the last.
test "daily surveys find the branch that's busy, and an import doesn't displace it" with scenarios {
  with_site(() => {
    command = "site --limit 2 --reserve 1 --scan-load 0.0000001 --history seen"
    _ = tasks.sleep(1000h)
    for day in 0..20 {
      write_file("site/news/a", "day {day}")
      expect run_command(command).exit_code == 0
      _ = tasks.sleep(24h)
    }

    for n in 0..30 { write_file("site/archive/2020/{n}/file", "") }
    expect run_command(command).stdout == """
      Surveyed 36 folders in site. A full scan takes <0.1 ms.

      Action             Folders     Scan  Changes/day  Pace   Branch
      rescan every 6 h         4  <0.1 ms         <0.1  quiet  .
      rescan every 12 h       31  <0.1 ms          0.1  quiet  archive/2020
      watch                    1  <0.1 ms          0.7  busy   news
      Each folder belongs to the nearest listed branch at or above it.

      Watches: 1 of 2, with 1 set aside for growth.
      Rescans: 0.1 ms a day, within the 0.1 ms allowed.
      Expected delay: 31.4 min until a change is noticed.

      Raised limit  Expected delay      Gain
                 4        30.3 min   1.1 min
                 8        26.4 min     5 min
                37             0 s  31.4 min

      """
  })
}

test "a history doesn't carry an import's old dates into a survey by ctime" with scenarios {
  with_site(() => {
    _ = tasks.sleep(1000h)
    for day in 0..28 {
      write_file("site/archive/{day}.txt", "")
      backdate_on_machine("site/archive/{day}.txt", day * 24h)
    }

    paces = ["changed", "modified", "changed"].map(dates => {
      rows_of(run_command("site --history seen --dates {dates}").stdout)[0].pace
    })

    expect paces == ["quiet", "busy", "quiet"]
  })
}

test "a history is only used for its own tree, and no other file is overwritten" with scenarios {
  with_site(() => {
    expect run_command("site --history seen").exit_code == 0
    expect run_command("/here/site/ --history seen").exit_code == 0
    expect run_command("site/news --history seen")
      == refusal("the --history file is the history of another folder")

    write_file("notes", "Dear all,\n")
    expect run_command("site --history notes")
      == refusal("the --history file isn't a history file, or is damaged")
    expect read_file("notes") == "Dear all,\n"
  })
}

test "an empty file becomes the history of the first tree that's surveyed" with scenarios {
  with_site(five_folders + [("seen", "")], () => {
    result = run_command("site --limit 0 --history seen")
    expect result.exit_code == 0 and brief_rows(result.stdout) == ["rescan every 1 min, 5, ."]
    expect run_command("site/news --limit 0 --history seen")
      == refusal("the --history file is the history of another folder")
  })
}

test "two surveys at once leave the history as one after the other would" with scenarios {
  with_site(() => {
    // The two go by different dates of this file, so each has a change that the other could lose.
    _ = tasks.sleep(1000h)
    backdate_on_machine("site/news/a", 100h)
    check_concurrent("site --history seen", "site --history seen --dates modified")
  })
}

test "whatever fails, the history is the old one or the new one" with scenarios {
  with_site(() => {
    _ = tasks.sleep(2h)
    expect run_command("site --history seen --dates modified").exit_code == 0

    // A survey that meets an error still adds what it did see. The top's date is the one that it
    // can't go on without, so a change there, in the same hour, leaves one possible new history.
    write_file("site/new", "")
    check_all_or_nothing("site --history seen --dates modified")
  })
}

// A survey by ctime also saves what an error hid from it, so the next survey judges the file.
test "whatever fails in a survey by ctime, the next has all that the history knew" with scenarios {
  with_site(() => {
    command = "site --history seen"
    for day in 0..5 {
      _ = tasks.sleep(24h)
      write_file("site/news/a", "{day}")
      expect run_command(command).exit_code == 0
    }

    write_file("site/new", "")
    check_all_or_nothing(command, reads: [command])
  })
}
