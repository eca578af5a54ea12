// What a survey finds, and what it says of the folders that it can't read or watch.
import server/scenarios { main_host, run_command, write_file }
import ../main { refusal, with_site }

test "the folders are counted" with scenarios {
  with_site(() => {
    expect run_command("site").stdout.starts_with("Surveyed 6 folders in site.")
  })
}

test "a folder that's denied is named, and isn't an error" with scenarios {
  with_site(() => {
    main_host().edit_disk(disk => { disk.denied = ["site/private"] })
    result = run_command("site")
    expect result.exit_code == 0
    expect result.stdout.starts_with("Surveyed 5 folders in site.")
    expect result.stdout.ends_with("1 path couldn't be read:\n  private: access is denied\n")
  })
}

test "after any other error the plan is printed, but the exit code is 1" with scenarios {
  with_site(() => {
    var incomplete = 0
    for calls in 0..40 {
      main_host().edit_disk(disk => { disk.failing_calls = [calls] })
      result = run_command("site")
      if result.exit_code == 0 { expect result.stdout.starts_with("Surveyed 6 folders") }
      if result.exit_code == 1 {
        incomplete += 1
        expect result.stdout.contains("1 path couldn't be read")
        expect result.stderr == "watch-budget: errors left the survey incomplete\n"
      }
    }

    expect incomplete > 0
  })
}

test "the top has to be a folder" with scenarios {
  with_site(() => {
    expect run_command("nowhere") == refusal(`"nowhere": no such file or folder`)
    expect run_command("site/news/a").exit_code == 2
  })
}

test "a tree on NFS is rescanned, unless the administrator vouches for its watches" with scenarios {
  with_site(() => {
    write_file("/proc/self/mountinfo", "25 1 0:1 / / rw - nfs4 server:/ rw\n")
    output = run_command("site").stdout
    expect output.contains("A watch would miss changes in 6 folders")
    expect output.contains("Watches: 0 of 8,192") and output.contains("would gain nothing")
    expect run_command("site --watch-remote").stdout.contains("Watches: 6 of 8,192")
  })
}
