// What the running kernel says about its watches.
import io
import ./budget { Watches }

pub data UnknownLimit { why: Text }

// Returns how many inotify watches one user may have. In a container, the user namespace can have a
// lower limit than the machine.
pub fn watch_limit() -> Watches {
  machine = read_limit("/proc/sys/fs/inotify/max_user_watches")
    else fail UnknownLimit { why: "this system doesn't publish one" }

  match read_limit("/proc/sys/user/max_inotify_watches") {
    some(namespace) => min(machine, namespace)
    none => machine
  }
}

// Returns none if there's no such setting.
fn read_limit(path: Path) -> Watches? {
  text = io.read_text(path) catch e {
    if e.reason == :missing { return none }
    fail UnknownLimit { why: e.unquoted() }
  }

  number = text.trim().to_int() else fail UnknownLimit { why: "{path} isn't a number" }
  Watches.of(number) else fail UnknownLimit { why: "{path} is out of range" }
}
