import system { FakeDisk }

with Fs, Disk, FileInfo, FileControl = FakeDisk.new()

const machine_file = "/proc/sys/fs/inotify/max_user_watches"

test "the lower of the machine's limit and the namespace's applies" {
  Fs.write_file(machine_file, "8192\n")
  expect watch_limit() == 8192
  Fs.write_file("/proc/sys/user/max_inotify_watches", "2147483647\n")
  expect watch_limit() == 8192
  Fs.write_file("/proc/sys/user/max_inotify_watches", "100\n")
  expect watch_limit() == 100
}

test "a limit is never guessed" {
  expect watch_limit() fails UnknownLimit { .. }
  Fs.write_file(machine_file, each("", "many\n", "-1\n"))
  expect watch_limit() fails UnknownLimit { .. }
}

test "a device's kind is looked up among the mounts" {
  expect not is_remote(53)
  Fs.write_file(
    "/proc/self/mountinfo",
    """
      25 1 254:0 / / rw - ext4 /dev/vda rw
      36 25 0:53 / /srv/a\\040-\\040b rw shared:1 master:2 - nfs4 server:/srv rw
      37 25 0:300 / /mnt rw - fuse.sshfs server: rw
      38 25 8:1 / /media rw - fuseblk /dev/sda1 rw
      """,
  )
  expect [65024, 53, 1_048_620, 2049, 99].map(device => is_remote(device))
    == [false, true, true, false, false]
}
