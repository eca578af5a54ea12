// What earlier surveys saw. A file's date only shows its last change, so a file that's rewritten
// every day looks quiet to any one survey.
//
// This file reads and saves the history. Its parts say what's saved, how a survey is merged with
// that, and which of a survey's ctimes to believe.
import bytes { Bytes }
import io
import siphash { siphash13 }
import ./change { Change, Hour, kept_hours }
import ./survey { Gap, Survey }
import ./tree { Tree, top }
import ./window { Window }

part history/format, history/merging, history/ctimes

pub table Refusal | message: Str {
  damaged         | "isn't a history file, or is damaged"
  other_tree      | "is the history of another folder"
}

data Checked {}

// Fails if `merge` would, so that nobody waits for a long survey to find that out.
pub fn check(file: Path, root: Str) {
  io.update(file, saved => {
    _ = decode(saved, root)
    fail Checked {}  // This leaves the file as it was.
  }) catch Checked(_) {}
}

// Adds the history's changes to the survey, and the survey's to the history.
pub fn merge(file: Path, root: Str, edit found: Survey, window: Window) {
  io.update(file, saved => {
    var history = decode(saved, root)
    history.merge(edit found, window)
    bytes.encode(history)
  })
}

// A file that's missing or empty is a new history.
fn decode(saved: [u8]?, root: Str) -> History {
  contents = saved else []
  if contents.is_empty() { return History { root } }

  history = bytes.try_decode<History>(contents) else fail Refusal.damaged
  if history.root != root { fail Refusal.other_tree }
  history
}
