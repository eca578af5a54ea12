// watch-budget FOLDER
//
// Surveys a tree, and prints which branches to watch and how often to rescan the rest.
import cli
import io
import system
import zone
import ./advice { advise }
import ./budget { MinInterval, Reserve, ScanLoad, Watches }
import ./conflict { Conflict, conflict }
import ./estimate { Estimate }
import ./history
import ./kernel
import ./plan { PartCount }
import ./report { counted, path_text, report }
import ./rulebook { BadLine, Rulebook }
import ./survey { Dates, survey }
import ./terms { Terms }
import ./tree { Tree }
import ./window { Window }

// Plans which branches of a tree to watch, and how often to rescan the rest.
data Options {
  root: cli.File,
  limit: Watches?,  // the limit on watches, if not the kernel's
  reserve: Reserve = :percent(10),  // room for growth, as a count or a percentage of the limit
  scan_load: ScanLoad = ScanLoad { percent: 5.0 },  // the share of the time that rescans may take
  // rescan no row more often than this, in whole minutes or hours from 1m to 24h
  min_interval: MinInterval = MinInterval { minutes: 1 },
  parts: PartCount = 20,  // the most lines that the plan may have, besides those that rules begin
  rules: cli.File?,  // lines of "watch PATH", "within 20m PATH", "background PATH" or "auto PATH"
  history: cli.File?,  // where to keep what this survey and earlier ones saw
  watch_remote: Bool,  // watch network mounts too, since only this machine writes to them
  dates: Dates = :changed,  // which file date to go by
}

Options is cli.Cli {
  root as "FOLDER"
  limit as "--limit N"
  reserve as "--reserve N|N%"
  scan_load as "--scan-load N%"
  min_interval as "--min-interval TIME"
  rules as "--rules FILE"
  dates as "--dates"
}

// A repeated option keeps its last value, which would drop a file in silence. Declaring these as
// lists would have --help say that they can be repeated.
fn read_options() -> Options {
  options = cli.read<Options>("watch-budget")

  // The parser accepts no abbreviation, and no separate value that looks like an option.
  args = Env.args()
  names = args[..args.find_where(arg => arg == "--") else args.size].map(arg => copy arg.cut('=').0)
  for name in ["--rules", "--history"] {
    if names.count(given => given == name) > 1 {
      fail cli.invalid("watch-budget", "{name} was given twice")
    }
  }

  options
}

data ReserveOverLimit { limit: Watches }

// Only the history is ever written.
claim never uses files except [files.read, history.check, history.merge]

fn terms_of(options: Options) -> Terms {
  claim if succeeds {
    result.reserve == options.reserve
      and identical(result.scan_load, options.scan_load)
      and result.max_parts == options.parts
      and result.min_interval == options.min_interval.minutes
      and result.has_rules == (options.rules is not none)
      and if options.limit is some(limit) {
        result.limit == limit
      } else {
        any kernel.watch_limit() returned limit { result.limit == limit }
      }
  }

  limit = options.limit else kernel.watch_limit()
  if budget.spendable(limit, options.reserve) is none { fail ReserveOverLimit { limit } }

  Terms {
    limit,
    reserve: options.reserve,
    scan_load: options.scan_load,
    max_parts: options.parts,
    min_interval: options.min_interval.minutes,
    has_rules: options.rules is not none,
  }
}

// What a plan may be printed in spite of.
data Outcome { is_complete: Bool, has_idle_rules: Bool }

fn run(options: Options) -> Outcome {
  claim before history.check(_, _) { options.rules is none or Rulebook.parse returned _ }
  claim before survey(_, _) { options.rules is none or Rulebook.parse returned _ }
  claim before history.check(_, _) { zone.local returned _ }
  claim before survey(_, _) { zone.local returned _ }
  claim before conflict(_, _) { options.history is none or history.merge returned _ }
  claim before survey(_, _) { options.history is none or history.check returned _ }
  claim if not options.watch_remote { Tree.treat_as_local never called }
  claim before report(_, _, _, terms, _) {
    last terms_of(_) returned asked and identical(terms, asked)
  }

  claim if succeeds {
    any report(_, _, _, _, _) returned text { io.printed() == text.bytes }
  }

  terms = terms_of(options)
  local = zone.local(system.time_zone())
  rulebook = if options.rules is some(file) {
    Rulebook.parse(io.read(file.path()))
  } else {
    Rulebook.new()
  }

  real_root = io.real_path(options.root.path())
  if options.history is some(file) { history.check(file.path(), real_root) }

  var found = survey(options.root.path(), options.dates)
  is_complete = found.is_complete()
  window = Window.of(local, Clock.now())
  if options.history is some(file) { history.merge(file.path(), real_root, edit found, window) }

  if options.watch_remote { found.tree.treat_as_local() }
  idle_rules = rulebook.mark(edit found.tree)
  for line in idle_rules {
    _ = complain(1, "{about_line(line.number)} has no effect: {line.path} is no readable folder")
  }

  estimate = Estimate.of(take found.tree, window)
  if conflict(estimate, terms) is some(reason) { fail reason }

  text = report(options.root.text(), estimate, found.gaps, terms, advise(estimate, terms))
  io.with_stdout(print => print(text))
  Outcome { is_complete, has_idle_rules: not idle_rules.is_empty() }
}

fn about_line(number: Size) -> Text { "line {number} of the --rules file" }

fn conflict_text(reason: Conflict) -> Text {
  match reason {
    :remote_folder(path, :watch) =>
      "a watch rule reaches the remote folder {path_text(path)}, which takes --watch-remote"
    :remote_folder(path, _) =>
      "{no_interval_text(path)}, and watching that remote folder takes --watch-remote"
    :too_few_watches(needed, limit, none) =>
      "the watch rules reach {counted(needed, "folder")}, which takes --limit {limit}"
    :too_few_watches(needed, limit, some(path)) =>
      "{no_interval_text(path)}, so the rules need watches for {counted(needed, "folder")}"
        + ", which takes --limit {limit}"
  }
}

fn no_interval_text(path: Str) -> Text {
  "--min-interval leaves no interval that keeps the within rule for {path_text(path)}"
}

fn complain(exit_code: u8, message: Str) -> u8 {
  io.report(exit_code, "watch-budget: {system.unquoted_line(message)}")
}

fn main() -> u8 {
  options = read_options() catch e { return cli.report(e) }
  outcome = run(options) catch e {
    return complain(2, match e {
      io.Error(failure) => "{failure}"
      kernel.UnknownLimit(unknown) => "give --limit, as the kernel's is unknown: {unknown.why}"
      kernel.UnknownMounts(unknown) => "can't tell which mounts are remote: {unknown.why}"
      zone.UnknownZone(unknown) => "{unknown}"
      history.Refusal(refusal) => "the --history file {refusal.message}"
      ReserveOverLimit(over) => "--reserve is more than the limit of {over.limit}"
      BadLine(line) => "{about_line(line.number)} {line.fault.message}"
      Conflict(reason) => conflict_text(reason)
    })
  }

  if not outcome.is_complete { return complain(1, "errors left the survey incomplete") }
  if outcome.has_idle_rules { 1 } else { 0 }
}
