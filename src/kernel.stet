// What the running kernel says about its watches.
import io
import ./budget { Watches }

pub data UnknownLimit { why: Text }
pub data UnknownMounts { why: Text }

// Returns how many inotify watches one user may have. In a container, the user namespace can have a
// lower limit than the machine.
pub fn watch_limit() -> Watches {
  machine = read_limit("/proc/sys/fs/inotify/max_user_watches")
    else fail UnknownLimit { why: "this system doesn't publish one" }

  match read_limit("/proc/sys/user/max_inotify_watches") {
    some(namespace) => min(machine, namespace)
    none => machine
  }
}

// Returns none if there's no such setting.
fn read_limit(path: Path) -> Watches? {
  text = io.read_text(path) catch e {
    if e.reason == :missing { return none }
    fail UnknownLimit { why: e.unquoted() }
  }

  number = text.trim().to_int() else fail UnknownLimit { why: "{path} isn't a number" }
  Watches.of(number) else fail UnknownLimit { why: "{path} is out of range" }
}

// Kinds of file system that can change without this kernel knowing, so that a watch is accepted and
// then stays silent. An idle automount point shows as autofs, and usually leads to one of the
// others.
const remote_kinds = [
  "9p", "afs", "autofs", "beegfs", "ceph", "cifs", "coda", "fuse", "gfs2", "gpfs", "lustre", "nfs",
  "nfs4", "ocfs2", "smb3", "vboxsf", "virtiofs",
]

// Whether the file system with this device number, as `stat` gives it, is of a remote kind.
pub fn is_remote(device: Int) -> Bool {
  mounts = io.read("/proc/self/mountinfo") catch e {
    if e.reason == :missing { return false }
    fail UnknownMounts { why: e.unquoted() }
  }

  kind = kind_of(device, mounts.utf8_lossy()) else return false  // Btrfs subvolumes aren't listed.
  remote_kinds.has(kind.cut('.').0)  // A kind may have a subtype, as fuse.sshfs does.
}

// A line is like "36 25 0:53 / /srv rw shared:1 - nfs4 server:/srv rw". Spaces in paths are
// escaped.
fn kind_of(device: Int, mounts: Str) -> Text? {
  major = ((device >> 8) & 0xfff) | ((device >> 32) & 0xffff_f000)
  minor = (device & 0xff) | ((device >> 12) & 0xffff_ff00)
  number = "{major}:{minor}"
  for line in mounts.lines() {
    if line.words().get(2) != number { continue }

    after_options = try line.cut_text(" - ").1
    return try after_options.words().first()
  }

  none
}
