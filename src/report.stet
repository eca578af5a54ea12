// Words the results for the administrator.
import system
import unicode
import ./advice { Advice, Candidate, keeps_the_rules }
import ./estimate { Estimate }
import ./parts {
  Part, rescans_are_rarest, rescans_fit_or_are_rarest, scan_micros_per_day, watches_used,
}
import ./plan { Plan }
import ./rule { word_for }
import ./survey { Gap }
import ./terms { Terms }
import ./window { window_days }

// The plan is meant to be short, so only this many unreadable paths are named.
const gaps_shown = 5

const rule_column = 5

pub fn report(root: Str, estimate: Estimate, gaps: [Gap], terms: Terms, advice: Advice) -> Text {
  proved require keeps_the_rules(advice.chosen.plan, estimate, terms)
  proved require advice.chosen.delay == advice.chosen.plan.delay()
  proved require advice.chosen.has_true_verdict(terms)

  var sections: List<Text> = [
    survey_text(root, estimate, advice.chosen.plan),
    plan_text(estimate, advice.chosen.plan, terms.has_rules),
    outcome_text(advice.chosen, terms),
    raises_text(advice),
  ]

  if not gaps.is_empty() { sections.push(gaps_text(gaps)) }
  sections.join("\n")
}

fn survey_text(root: Str, estimate: Estimate, plan: Plan) -> Text {
  folders = counted(estimate.tree.folders.size, "folder")
  scan_time = duration_text(plan.parts.sum(part => part.totals.scan_micros) * 1us)
  text = "Surveyed {folders} in {path_text(root)}. A full scan takes {scan_time}.\n"
  remote = plan.parts.sum(part => part.totals.remote_folders)
  if remote == 0 { return text }

  text + "A watch would miss changes in {counted(remote, "folder")} on network or FUSE mounts.\n"
}

fn plan_text(estimate: Estimate, plan: Plan, has_rules: Bool) -> Text {
  proved require plan.adds_up(estimate.tree.folders)

  var rows: List<List<Text>> = [
    ["Action", "Folders", "Scan", "Changes/day", "Pace", "Rule", "Branch"],
  ]
  for at in 0..plan.parts.size { rows.push(row(estimate, plan, at)) }
  if not has_rules {
    for edit cells in rows { _ = cells.remove(rule_column) }
  }

  text = unicode.format_table(rows, [:left, :right, :right, :right])
  if plan.parts.size == 1 { return text }

  text + "Each folder belongs to the nearest listed branch at or above it.\n"
}

fn row(estimate: Estimate, plan: Plan, at: Size) -> List<Text> {
  proved require plan.adds_up(estimate.tree.folders)
  claim result.size == 7
  claim (result[0] == "watch") == (plan.parts[at].treatment == :watched)
  claim result[1].bytes == decimal_with_commas(plan.owners.count(owner => owner == at))
  claim result[3] == rounded(plan.parts[at].totals.changes / 28.0)
  claim result[4] == plan.paces[at].name
  claim result[rule_column] == word_for(plan.parts[at].rule)
  claim result[6] == path_text(estimate.tree.path(plan.parts[at].root))

  part = plan.parts[at]
  [
    action_text(part),
    part.totals.folders.with_commas(),
    duration_text(part.totals.scan_micros * 1us),
    rounded(part.totals.changes / F64(window_days)),
    plan.paces[at].name,
    word_for(part.rule),
    path_text(estimate.tree.path(part.root)),
  ]
}

fn action_text(part: Part) -> Text {
  match part.treatment {
    :watched => "watch"
    :rescanned(interval) => "rescan every {duration_text(interval.period())}"
  }
}

fn verdict_text(chosen: Candidate, terms: Terms) -> Text {
  proved require rescans_fit_or_are_rarest(chosen.plan.parts, terms.scan_load.micros_per_day())
  proved require chosen.has_true_verdict(terms)
  claim if scan_micros_per_day(chosen.plan.parts) <= terms.scan_load.micros_per_day() {
    result.starts_with("within ")
  } else {
    result.starts_with("OVER ") and rescans_are_rarest(chosen.plan.parts)
  }

  allowed = "the {duration_text(terms.scan_load.micros_per_day() * 1us)} allowed"
  if not chosen.is_over {
    "within {allowed}"
  } else if terms.has_rules {
    "OVER {allowed}, though each row is rescanned as rarely as its rule permits"
  } else {
    "OVER {allowed}, though none is more than daily"
  }
}

fn outcome_text(chosen: Candidate, terms: Terms) -> Text {
  proved require rescans_fit_or_are_rarest(chosen.plan.parts, terms.scan_load.micros_per_day())
  proved require chosen.has_true_verdict(terms)

  used = watches_used(chosen.plan.parts).with_commas()
  set_aside = (terms.limit - terms.supply().watches).with_commas()
  scanning = scan_micros_per_day(chosen.plan.parts)

  """
    Watches: {used} of {terms.limit.with_commas()}, with {set_aside} set aside for growth.
    Rescans: {duration_text(scanning * 1us)} a day, {verdict_text(chosen, terms)}.
    Expected delay: {duration_text(chosen.delay)} until a change is noticed.

    """
}

fn raises_text(advice: Advice) -> Text {
  if advice.raises.is_empty() { return "Raising the limit would gain nothing.\n" }

  var rows: List<List<Text>> = [["Raised limit", "Expected delay", "Gain"]]
  for raise in advice.raises {
    gain = advice.chosen.delay - raise.best.delay
    var cells: List<Text> = [
      raise.limit.with_commas(),
      duration_text(raise.best.delay),
      duration_text(gain),
    ]
    if raise.best.is_over { cells.push("with rescans OVER the time allowed") }
    rows.push(cells)
  }

  unicode.format_table(rows, [:right, :right, :right])
}

fn gaps_text(gaps: [Gap]) -> Text {
  var text = "Left out, since {counted(gaps.size, "path")} couldn't be read:\n"
  errors_first = gaps.sorted_by(gap => not gap.is_error())
  for gap in errors_first.first_items(gaps_shown) {
    text.add("  {path_text(gap.path)}: {gap.reason}\n")
  }

  if gaps.size > gaps_shown {
    text.add("  and {(gaps.size - gaps_shown).with_commas()} more\n")
  }

  text
}

test "an error isn't hidden behind the paths that were denied" {
  denied = List.filled_by(6, n => Gap { path: "{n}", reason: :denied })
  lines = gaps_text(denied + [Gap { path: "bad", reason: :other }]).lines().map(line => copy line)
  expect lines.size == 7 and lines[1].starts_with("  bad: ") and lines[6] == "  and 2 more"
}

pub fn counted(count: Int, noun: Str) -> Text {
  "{count.with_commas()} {noun}{if count == 1 { "" } else { "s" }}"
}

// Other people chose these names, so whatever could garble a terminal or forge a line is written as
// \xNN. So is a space at either end, which would look like a column's padding. Two paths never get
// the same text.
pub fn path_text(path: Str) -> Text {
  var text = ""
  for char in path.chars {
    raw = system.raw_name_bytes("{char}")
    if char == '\\' or char.is_unsafe_to_print() or raw.size != char.utf8_size() {
      for byte in raw { text.add("\\x{byte.hex(2)}") }
    } else {
      text.push_char(char)
    }
  }

  if text.strip_prefix(" ") is some(rest) { text = `\x20` + rest }
  if text.strip_suffix(" ") is some(rest) { text = rest + `\x20` }
  text
}

expect [" ", "  ", " a ", "a / b"].map(path_text) == [`\x20`, `\x20\x20`, `\x20a\x20`, "a / b"]
expect path_text("café/a b") == "café/a b"
expect path_text("a\nb\\") == `a\x0ab\x5c`
expect path_text(system.decode_file_name(['a', 0xff])) == `a\xff`

fn duration_text(time: Duration) -> Text {
  if time == 0s { return "0 s" }

  (unit, name) = if time < 1s {
    (1ms, "ms")
  } else if time < 1m {
    (1s, "s")
  } else if time < 1h {
    (1m, "min")
  } else {
    (1h, "h")
  }

  "{rounded(time.float_seconds() / unit.float_seconds())} {name}"
}

expect [0s, 20us, 250ms, 30s, 90s, 15m, 24h].map(duration_text)
  == ["0 s", "<0.1 ms", "250 ms", "30 s", "1.5 min", "15 min", "24 h"]

// Rounds to one decimal place, but never shows something as nothing.
fn rounded(number: F64) -> Text {
  if 0.0 < number < 0.05 { "<0.1" } else { number.to_fixed(1).trim_suffix(".0") }
}
