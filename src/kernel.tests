import system { FakeDisk }

with Fs, Disk, FileInfo, FileControl = FakeDisk.new()

const machine_file = "/proc/sys/fs/inotify/max_user_watches"

test "the lower of the machine's limit and the namespace's applies" {
  Fs.write_file(machine_file, "8192\n")
  expect watch_limit() == 8192
  Fs.write_file("/proc/sys/user/max_inotify_watches", "2147483647\n")
  expect watch_limit() == 8192
  Fs.write_file("/proc/sys/user/max_inotify_watches", "100\n")
  expect watch_limit() == 100
}

test "a limit is never guessed" {
  expect watch_limit() fails UnknownLimit { .. }
  Fs.write_file(machine_file, each("", "many\n", "-1\n"))
  expect watch_limit() fails UnknownLimit { .. }
}
