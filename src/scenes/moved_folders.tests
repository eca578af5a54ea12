// A folder that's moved in brings its ctimes along, and must still count as one import.
import tasks
import server/scenarios { CommandResult, main_host, read_file_bytes, run_command, write_file }
import ../main { with_site }
import ./printed { activity_rows, rows_of, verdict_on }

fn move_batch_into_archive() {
  main_host().edit_disk(disk => {
    with Fs, Disk, FileInfo, FileControl = edit disk {
      expect Fs.rename(:path("staging/batch"), :path("site/archive/batch")) is :done
    }
  })
}

test "a folder that's moved in with weeks of ctimes doesn't make its new branch busy"
    with scenarios {
  with_site(() => {
    _ = tasks.sleep(1000h)
    for day in 0..28 {
      write_file("staging/batch/{day}.txt", "")
      _ = tasks.sleep(24h)
    }

    expect rows_of(run_command("site --history seen").stdout)[0].pace == "quiet"
    move_batch_into_archive()
    for _ in 0..3 {
      _ = tasks.sleep(24h)
      expect activity_rows(run_command("site --history seen").stdout)[0] == "0.1, quiet, ."
    }
  })
}

// Runs a command while the disk's calls with these numbers fail.
fn run_failing(command: Str, calls: [Int]) -> CommandResult {
  main_host().edit_disk(disk => { disk.failing_calls = copy calls })
  result = run_command(command)
  main_host().edit_disk(disk => { disk.failing_calls = [] })
  result
}

fn names_error_at(result: CommandResult, path: Str) -> Bool {
  result.stdout.contains("\n  {path}: ")
}

// Returns the first call whose failure makes a survey with a history name this path.
fn call_that_reads(path: Str) -> Int {
  command = "site --history probe --limit 1"
  expect run_command(command).exit_code == 0
  for call in 0..100 {
    if names_error_at(run_failing(command, [call]), path) { return call }
  }

  panic("the survey reads {path} early")
}

test "an error elsewhere doesn't let a folder that's moved in count as busy" with scenarios {
  (first_error, last_error) = each((21, 21), (7, 42))
  with_site(() => {
    write_file("site/a-broken/a", "")
    _ = tasks.sleep(1000h)
    for day in 0..=42 {
      write_file("site/news/{day}", "")
      if day <= 28 { write_file("staging/batch/{day}", "") }
      if day == 28 { move_batch_into_archive() }

      if day % 7 == 0 {
        calls: List<Int> = if first_error <= day <= last_error {
          [call_that_reads("a-broken")]
        } else {
          []
        }

        result = run_failing("site --history seen --limit 1 --reserve 0", calls)
        expect result.exit_code == calls.size
        if day >= 28 {
          expect not verdict_on("archive/batch", result.stdout).ends_with("busy")
          expect verdict_on("news", result.stdout) == "watch, busy"
        }
      }

      _ = tasks.sleep(24h)
    }
  })
}

type Call = Int where 0 <= it < 80
type Calls = List<Call> where it.size <= 2

// Two histories are kept of one tree, and only the surveys for one of them meet errors.
test "errors outside its branch do nothing for an import, and lose no real work" (
  weekly_errors: [Calls; 5],
  lasting_errors: Calls,
  arrival: u8,
) with scenarios {
  // Every file is there from the start, so the same call fails on the same path from week to week.
  workplaces = [".", "a", "a/b", "archive", "archive/own"]
  rules = "auto a\nauto a/b\nauto archive\nauto archive/own\n"
  with_site([], rules, () => {
    for folder in workplaces {
      for week in 0..6 { write_file("site/{folder}/{week}", "") }
    }

    for _ in 0..40 {
      _ = tasks.sleep(24h)
      write_file("staging/batch/{Clock.now().seconds()}", "")
    }

    command = "site --rules rules --limit 1 --reserve 0 --history"
    for history in ["clean", "troubled"] { _ = run_command("{command} {history}") }

    move_week = Int(arrival) % 6
    for week in 0..6 {
      for day in 0..7 {
        _ = tasks.sleep(24h)
        if week <= move_week { write_file("staging/batch/{week}-{day}", "") }
        if day < 5 and week >= 2 * (day % 2) { write_file("site/{workplaces[day]}/{week}", "new") }
      }

      if week == move_week { move_batch_into_archive() }
      clean = run_command("{command} clean")
      calls = if week < 5 {
        (weekly_errors[week] + lasting_errors).map(call => Int(call))
      } else {
        []
      }

      // A survey that gives no plan is a missed one, and `archive` is the import's own branch.
      saved = read_file_bytes("troubled") else panic("a survey wrote it")
      var troubled = run_failing("{command} troubled", calls)
      if troubled.exit_code == 2 or names_error_at(troubled, "archive") {
        write_file("troubled", saved)
        troubled = run_command("{command} troubled")
      }

      expect not verdict_on("archive/batch", troubled.stdout).ends_with("busy")
      if troubled.exit_code == 0 { expect troubled == clean }
    }
  })
}
