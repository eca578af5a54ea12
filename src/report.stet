// Words the results for the administrator.
import system
import ./survey { Gap, Survey }

// The plan is meant to be short, so only this many unreadable paths are named.
const gaps_shown = 5

pub fn report(root: Str, found: Survey, limit: Int, spendable: Int) -> Text {
  folders = found.tree.folders
  scan_time = duration_text(folders.sum(folder => folder.scan_micros) * 1us)
  "Surveyed {counted(folders.size, "folder")} in {path_text(root)}. A full scan takes {scan_time}.\n"
    + "Limit: {limit.with_commas()}, of which {(limit - spendable).with_commas()} set aside for growth.\n"
    + gaps_text(found.gaps)
}

fn gaps_text(gaps: [Gap]) -> Text {
  if gaps.is_empty() { return "" }

  var text = "\nLeft out, since {counted(gaps.size, "path")} couldn't be read:\n"
  for gap in gaps.first_items(gaps_shown) { text.add("  {path_text(gap.path)}: {gap.reason}\n") }
  if gaps.size > gaps_shown {
    text.add("  and {(gaps.size - gaps_shown).with_commas()} more\n")
  }

  text
}

fn counted(count: Int, noun: Str, plural_ending: Str = "s") -> Text {
  "{count.with_commas()} {noun}{if count == 1 { "" } else { plural_ending }}"
}

// Other people chose these names, so whatever could garble a terminal or forge a line is written as
// \xNN. Two paths never get the same text.
fn path_text(path: Str) -> Text {
  var text = ""
  for char in path.chars {
    raw = system.raw_name_bytes("{char}")
    if char == '\\' or char.is_unsafe_to_print() or raw.size != char.utf8_size() {
      for byte in raw { text.add("\\x{byte.hex(2)}") }
    } else {
      text.push_char(char)
    }
  }

  text
}

expect path_text("café/a b") == "café/a b"
expect path_text("a\nb\\") == `a\x0ab\x5c`
expect path_text(system.decode_file_name(['a', 0xff])) == `a\xff`

fn duration_text(time: Duration) -> Text {
  if time == 0s { return "0 s" }

  (unit, name) = if time < 1s {
    (1ms, "ms")
  } else if time < 1m {
    (1s, "s")
  } else if time < 1h {
    (1m, "min")
  } else {
    (1h, "h")
  }

  "{rounded(time.float_seconds() / unit.float_seconds())} {name}"
}

expect [0s, 20us, 250ms, 30s, 90s, 15m, 24h].map(duration_text)
  == ["0 s", "<0.1 ms", "250 ms", "30 s", "1.5 min", "15 min", "24 h"]

// Rounds to one decimal place, but never shows something as nothing.
fn rounded(number: F64) -> Text {
  if 0.0 < number < 0.05 { "<0.1" } else { number.to_fixed(1).trim_suffix(".0") }
}
