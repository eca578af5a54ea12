// Sets up a simulated machine that runs the real main. The tests that use it are in scenes/, with
// a file for each subject.
import tasks
import time
import server/scenarios { CommandResult, main_host }
import ./helpers { backdate }

// Each file's path and text.
pub type Files = List<(Text, Text)>

// Only this machine's kernel gives a limit, so a command on the others needs `--limit`.
const six_folders: Files = [
  ("/proc/sys/fs/inotify/max_user_watches", "8192\n"),
  ("site/archive/2019/a", ""),
  ("site/archive/2020/a", ""),
  ("site/news/a", ""),
  ("site/private/a", ""),
]

// These two are the trees of the owner's cases.
pub const five_folders: Files = [
  ("site/index.txt", "text\n"),
  ("site/news/today.txt", "text\n"),
  ("site/news/2027/a.txt", "text\n"),
  ("site/legal/terms.txt", "text\n"),
  ("site/builds/a.o", "text\n"),
]

pub const seven_folders: Files = [
  ("site/index.txt", "text\n"),
  ("site/news/today.txt", "text\n"),
  ("site/news/2027/a.txt", "text\n"),
  ("site/legal/terms.txt", "text\n"),
  ("site/builds/cache/a.o", "text\n"),
  ("site/builds/releases/notes.txt", "text\n"),
]

// A rule of each kind, for `seven_folders`.
pub const every_kind = """
  # What matters here
  auto builds/releases
  watch news

  within 20m legal
  background builds

  """

// Runs a test's commands on a machine with these files, and with any rules in the file "rules".
pub fn with_site(files: Files = six_folders, rules: Str? = none, scene: fn()) {
  var all: List<(Str, [u8])> = files.map(file => (file.0[..], file.1.bytes))
  if rules is some(text) { all.push(("rules", text.bytes)) }
  scenarios.run(main, autostart: false, files: all, scene)
}

pub fn refusal(message: Str) -> CommandResult {
  CommandResult { exit_code: 2, stderr: "watch-budget: {message}\n" }
}

pub fn backdate_on_machine(path: Path, age: Duration) {
  main_host().edit_disk(disk => {
    with Fs, Disk, FileInfo, FileControl = edit disk { backdate(path, age) }
  })
}

pub fn wait_until(moment: Moment) { _ = tasks.sleep(moment - Clock.now()) }

pub fn in_utc(clock: Str) -> Moment { time.parse("{clock}:00Z") else panic("it's a time") }

// Keeps the generated numbers of the two models small.
pub type UpToTwelve = Int where 0 <= it <= 12
