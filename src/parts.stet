// Given the parts of a plan, decides which are watched and how often the others are rescanned.
import ./budget { Watches }
import ./rule { Minutes, Rule }

// Each interval divides a day, so that the time spent on rescans in a day is exact.
pub table Interval | scans_per_day: Int {
  daily            | 1
  every_12h        | 2
  every_6h         | 4
  every_2h         | 12
  hourly           | 24
  every_30m        | 48
  every_15m        | 96
  every_5m         | 288
  every_2m         | 720
  every_minute     | 1440
}

pub fn Interval.period(self) -> Duration { 24h / @scans_per_day }

fn Interval.is_at_least(self, minutes: Minutes) -> Bool { minutes * @scans_per_day <= 24 * 60 }

pub type Treatment = watched | rescanned(Interval)

// Whether a folder that's treated this way gets what the rule asks.
pub spec fn obeys(treatment: Treatment, rule: Rule) -> Bool {
  match rule {
    :watch => treatment == :watched
    :within(minutes) => match treatment {
      :watched => true
      :rescanned(interval) => interval.period() <= minutes * 1m
    }
    :background => treatment == :rescanned(:daily)
    :auto => true
  }
}

// The rarest rescans that a rule permits, unless it asks for a watch.
pub fn longest_interval(rule: Rule) -> Interval {
  claim rule == :watch or obeys(:rescanned(result), rule)
  claim every other: Interval {
    other.scans_per_day >= result.scans_per_day or not obeys(:rescanned(other), rule)
  }

  :within(minutes) = rule else return :daily
  Interval.all.first_where(interval => minutes * interval.scans_per_day >= 24 * 60)
    else panic("no rule asks for less than a minute")
}

// Whether an indexer can give this treatment, if it needs this long from one rescan to the next.
pub spec fn can_be_followed(treatment: Treatment, min_interval: Minutes) -> Bool {
  match treatment {
    :watched => true
    :rescanned(interval) => interval.period() >= min_interval * 1m
  }
}

// Whether only a watch can keep a rule, since it permits no interval that's long enough.
pub fn needs_watch(rule: Rule, min_interval: Minutes) -> Bool {
  claim result == every interval: Interval {
    not (obeys(:rescanned(interval), rule) and can_be_followed(:rescanned(interval), min_interval))
  }

  rule == :watch or not longest_interval(rule).is_at_least(min_interval)
}

// What a set of folders adds up to.
pub data Totals {
  folders: Size = 0,
  changes: F64 = 0.0,
  scan_micros: Size = 0,
  remote_folders: Size = 0,
}

pub fn Totals.can_be_watched(self, watches: Int) -> Bool {
  @remote_folders == 0 and @folders <= watches
}

pub fn Totals.plus(self, other: Totals) -> Totals {
  Totals {
    folders: @folders + other.folders,
    changes: @changes + other.changes,
    scan_micros: @scan_micros + other.scan_micros,
    remote_folders: @remote_folders + other.remote_folders,
  }
}

// `other` has to be for some of the same folders.
pub fn Totals.minus(self, other: Totals) -> Totals {
  Totals {
    folders: @folders - other.folders,
    changes: max(@changes - other.changes, 0.0),  // Rounding could take it just below.
    scan_micros: @scan_micros - other.scan_micros,
    remote_folders: @remote_folders - other.remote_folders,
  }
}

// The folder `root` and all that's below it, apart from the other parts that begin there.
pub data Part { root: Size, totals: Totals, treatment: Treatment, rule: Rule = :auto }

pub data Supply { watches: Watches, scan_micros_per_day: Size, min_interval: Minutes = 1 }

fn Part.watches(self) -> Int {
  if @treatment == :watched { @totals.folders } else { 0 }
}

fn Part.scan_micros_per_day(self) -> Int {
  match @treatment {
    :watched => 0
    :rescanned(interval) => @totals.scan_micros * interval.scans_per_day
  }
}

// A change comes at any time, so on average it waits half an interval.
pub fn Part.delay(self) -> Duration {
  match @treatment {
    :watched => 0s
    :rescanned(interval) => interval.period() / 2
  }
}

pub fn watches_used(parts: [Part]) -> Int {
  claim result == watched_folders(parts)

  parts.sum(part => part.watches())
}

pub fn scan_micros_per_day(parts: [Part]) -> Int {
  claim result == parts.sum(part => daily_work(part))

  parts.sum(part => part.scan_micros_per_day())
}

// Whether a plan with these parts is OVER.
pub fn is_over(parts: [Part], allowance: Size) -> Bool {
  claim result == not rescans_fit(parts, allowance)

  scan_micros_per_day(parts) > allowance
}

// How long a change waits to be noticed, in seconds, on average over the changes that count.
pub fn expected_delay(parts: [Part]) -> F64 {
  waited = parts.sum(part => part.counted_changes() * part.delay().float_seconds())
  if waited == 0.0 { 0.0 } else { waited / parts.sum(part => part.counted_changes()) }
}

fn Part.counted_changes(self) -> F64 {
  if @rule == :background { 0.0 } else { @totals.changes }
}

pub spec fn watched_folders(parts: [Part]) -> Int {
  parts.sum(part => if part.treatment == :watched { Int(part.totals.folders) } else { 0 })
}

spec fn daily_work(part: Part) -> Int {
  if part.treatment is :rescanned(interval) {
    part.totals.scan_micros * interval.scans_per_day
  } else {
    0
  }
}

pub spec fn rescans_fit(parts: [Part], allowance: Int) -> Bool {
  parts.sum(part => daily_work(part)) <= allowance
}

// An OVER plan meets this too, so long as none of its rescans could be any rarer.
pub spec fn rescans_fit_or_are_rarest(parts: [Part], allowance: Int) -> Bool {
  rescans_fit(parts, allowance) or rescans_are_rarest(parts)
}

pub spec fn rescans_are_rarest(parts: [Part]) -> Bool {
  every part in parts {
    part.treatment == :watched or part.treatment == :rescanned(longest_interval(part.rule))
  }
}

pub spec fn obey_their_rules(parts: [Part]) -> Bool {
  every part in parts { obeys(part.treatment, part.rule) }
}

pub spec fn can_all_be_followed(parts: [Part], min_interval: Minutes) -> Bool {
  every part in parts { can_be_followed(part.treatment, min_interval) }
}

// Whether the parts with these rules can all be watched at once.
pub spec fn can_all_be_watched(parts: [Part], watches: Int, is_to_watch: fn(Rule) -> Bool) -> Bool {
  folders_to_watch(parts, is_to_watch) <= watches and every part in parts {
    not is_to_watch(part.rule) or part.totals.remote_folders == 0
  }
}

// How many watches it would take to watch all the parts with these rules.
pub spec fn folders_to_watch(parts: [Part], is_to_watch: fn(Rule) -> Bool) -> Int {
  parts.sum(part => if is_to_watch(part.rule) { Int(part.totals.folders) } else { 0 })
}

// The *fallback* is to watch all the urgent parts, which are those under `watch` and `within`, and
// to rescan the others daily. This says whether there are watches and time enough for that.
pub spec fn fallback_fits_parts(parts: [Part], supply: Supply) -> Bool {
  can_all_be_watched(parts, supply.watches, rule => rule.is_urgent())
    and non_urgent_scan_micros(parts) <= supply.scan_micros_per_day
}

// How long the fallback's rescans take in a day.
pub spec fn non_urgent_scan_micros(parts: [Part]) -> Int {
  parts.sum(part => if part.rule.is_urgent() { 0 } else { Int(part.totals.scan_micros) })
}

// The code's own test of `fallback_fits_parts`.
fn can_fall_back(parts: [Part], supply: Supply) -> Bool {
  claim result == fallback_fits_parts(parts, supply)

  watches = parts.sum(part => if part.rule.is_urgent() { Int(part.totals.folders) } else { 0 })
  micros = parts.sum(part => if part.rule.is_urgent() { 0 } else { Int(part.totals.scan_micros) })
  watches <= supply.watches
    and micros <= supply.scan_micros_per_day
    and parts.all(part => not part.rule.is_urgent() or part.totals.remote_folders == 0)
}

pub spec fn watches_nothing_remote(parts: [Part]) -> Bool {
  every part in parts {
    part.treatment != :watched or part.totals.remote_folders == 0
  }
}

pub spec fn have_same_folders(parts: [Part], others: [Part]) -> Bool {
  parts.size == others.size and every at, part in parts {
    part.root == others[at].root
      and part.rule == others[at].rule
      and identical(part.totals, others[at].totals)
  }
}

// Gives each part its treatment. After the parts that need watches, those that come in as watched
// are first in line for them.
pub fn allot(edit parts: [Part], supply: Supply) {
  proved require can_all_be_watched(
    parts,
    supply.watches,
    rule => needs_watch(rule, supply.min_interval),
  )
  claim have_same_folders(parts, old parts)
  claim obey_their_rules(parts)
  claim can_all_be_followed(parts, supply.min_interval)
  claim watched_folders(parts) <= supply.watches
  claim watches_nothing_remote(parts)
  claim rescans_fit_or_are_rarest(parts, supply.scan_micros_per_day)
  claim if fallback_fits_parts(old parts, supply) { rescans_fit(parts, supply.scan_micros_per_day) }

  grant_watches(edit parts, supply.watches, rule => needs_watch(rule, supply.min_interval))
  prove fallback_fits_parts(parts, supply) == fallback_fits_parts(old parts, supply)
  if is_over(parts, supply.scan_micros_per_day) and can_fall_back(parts, supply) {
    grant_watches(edit parts, supply.watches, rule => rule.is_urgent())
    prove every part in parts {
      daily_work(part) <= if part.rule.is_urgent() { 0 } else { Int(part.totals.scan_micros) }
    }

    prove non_urgent_scan_micros(parts) == non_urgent_scan_micros(old parts)
  }

  shorten_intervals(edit parts, supply.scan_micros_per_day, supply.min_interval)
}

// Watches the parts that are required, and then each part that still fits when its turn comes. The
// others are rescanned as rarely as their rules permit.
fn grant_watches(edit parts: [Part], watches: Watches, is_required: fn(Rule) -> Bool) {
  proved require is_required(:watch) and not is_required(:background)
  proved require can_all_be_watched(parts, watches, is_required)
  claim every part in parts { not is_required(part.rule) or part.treatment == :watched }
  claim have_same_folders(parts, old parts)
  claim obey_their_rules(parts)
  claim watched_folders(parts) <= watches
  claim watches_nothing_remote(parts)
  claim rescans_are_rarest(parts)

  queue = List.filled_by(parts.size, at => at).sorted_by(at => {
    part = parts[at]
    (part.treatment != :watched, -part.totals.changes / F64(part.totals.folders))
  })

  for edit part in parts {
    part.treatment = if is_required(part.rule) {
      :watched
    } else {
      :rescanned(longest_interval(part.rule))
    }
  }

  prove watched_folders(parts) == folders_to_watch(old parts, is_required)
  var left = watches - watches_used(parts)
  for at in queue {
    invariant left >= 0 and watched_folders(parts) + left == watches

    if parts[at].treatment == :watched or parts[at].rule == :background { continue }
    if not parts[at].totals.can_be_watched(left) { continue }

    parts[at].treatment = :watched
    left -= parts[at].totals.folders
  }
}

// Moving one part to the next shorter interval. `worth` is the delay saved for the scanning added.
data Speedup { at: Size, from: Interval, to: Interval, worth: F64 }

// Spends the allowance on the most worthwhile speedups. A part's speedups are each worth less than
// the one before, so they come up in order.
fn shorten_intervals(edit parts: [Part], allowance: Size, min_interval: Minutes) {
  claim have_same_folders(parts, old parts)
  claim every at, part in parts {
    (part.treatment == :watched) == ((old parts)[at].treatment == :watched)
  }

  claim if obey_their_rules(old parts) { obey_their_rules(parts) }
  claim if can_all_be_followed(old parts, min_interval) { can_all_be_followed(parts, min_interval) }
  claim watched_folders(parts) == watched_folders(old parts)
  claim parts.sum(part => daily_work(part)) <= allowance or identical(parts, old parts)

  var left = allowance - scan_micros_per_day(parts)
  if left < 0 { return }

  for speedup in speedups(parts, min_interval).sorted_by(each_one => -each_one.worth) {
    invariant left >= 0 and parts.sum(each_one => daily_work(each_one)) + left == allowance

    part = parts[speedup.at]
    if part.treatment != :rescanned(speedup.from) { continue }

    faster = Part { ..part, treatment: :rescanned(speedup.to) }
    added = faster.scan_micros_per_day() - part.scan_micros_per_day()
    if added > left { continue }

    parts[speedup.at] = faster
    left -= added
  }
}

fn speedups(parts: [Part], min_interval: Minutes) -> List<Speedup> {
  claim every speedup in result {
    speedup.at < parts.size
      and parts[speedup.at].rule != :background
      and speedup.to.period() <= speedup.from.period()
      and can_be_followed(:rescanned(speedup.to), min_interval)
  }

  var all = List<Speedup>()
  for at, part in parts {
    if part.treatment == :watched or part.rule == :background { continue }

    for step in 1..Interval.all.size {
      (from, to) = (Interval.all[step - 1], Interval.all[step])
      if not to.is_at_least(min_interval) { break }

      saved = part.totals.changes * (from.period() - to.period()).float_seconds()
      added = F64(part.totals.scan_micros) * F64(to.scans_per_day - from.scans_per_day)
      all.push(Speedup { at, from, to, worth: saved / added })
    }
  }

  all
}
