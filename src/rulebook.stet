// Reads the administrator's rules, and finds the folders that they name.
import system
import ./rule { Rule, minutes_in }
import ./tree { Tree, top }

// A rule of the file. `path` is as it was written.
pub data Line { number: Size, rule: Rule, path: Text }

pub table Fault | message: Str {
  unknown_word  | "doesn't begin with watch, within, background or auto"
  bad_time      | "needs a time in whole minutes or hours, from 1m to 24h"
  bad_path      | `needs a path as the plan prints it, such as . or teams/legal, with \ as \x5c`
  repeated_path | "is a second rule for the same path"
}

pub data BadLine { number: Size, fault: Fault }

// A path that has a rule, or leads to one. `below` gives the position of the node for each name.
data Node { line: Line? = none, below: Map<Text, Size> = Map() }

// The rules' paths as a tree, with the top first. So they're matched a name at a time, and no
// folder's whole path has to be built.
pub type Rulebook { nodes: List<Node> }

pub fn Rulebook.new() -> Rulebook { Rulebook { nodes: [Node {}] } }

// A plan escapes these at a path's ends. It doesn't escape Unicode's other spaces, so they count as
// part of a name.
const white_space = ascii_set(" \t\r\u{b}\u{c}")

pub fn Rulebook.parse(contents: [u8]) -> Rulebook {
  var book = Rulebook.new()
  for at, untrimmed in system.decode_file_name(contents).lines() {
    text = untrimmed.trim_chars(white_space)
    if text.is_empty() or text.starts_with("#") { continue }

    {
      (rule, path) = rule_and_path(text)
      book.add(Line { number: at + 1, rule, path })
    } catch fault {
      fail BadLine { number: at + 1, fault }
    }
  }

  book
}

fn rule_and_path(text: Str) -> (Rule, Str) {
  (word, rest) = first_word(text)
  match word {
    "watch" => (:watch, rest)
    "background" => (:background, rest)
    "auto" => (:auto, rest)
    "within" => {
      (time, path) = first_word(rest)
      (:within(minutes_in(time) else fail Fault.bad_time), path)
    }
    else => fail Fault.unknown_word
  }
}

// Returns the first word, and what follows the white space after it.
fn first_word(text: Str) -> (Str, Str) {
  end = text.find_in(white_space) else text.size
  (text[..end], text[end..].trim_chars(white_space))
}

// Returns the names that lead from the top to a path, or none if no plan could print it.
fn names_in(path: Str) -> List<Text>? {
  bytes = try unescaped(path)
  if bytes == ".".bytes { return [] }

  names = bytes.split('/').map(name => system.decode_file_name(name))
  if names.any(name => name is "" | "." | "..") { none } else { names }
}

fn unescaped(path: Str) -> List<u8>? {
  var bytes = List<u8>()
  for at, piece in system.raw_name_bytes(path).split('\\').list() {
    if at == 0 {
      bytes.extend(piece)
    } else {
      ['x', high, low, ..] = piece else return none
      bytes.push(u8(16 * (try high.to_digit(16)) + (try low.to_digit(16))))
      bytes.extend(piece[3..])
    }
  }

  bytes
}

fn Rulebook.add(edit self, take line: Line) {
  var at = top
  for name in names_in(line.path) else fail Fault.bad_path {
    unused = @nodes.size
    at = @nodes[at].below.get_or_insert(name, unused)
    if at == unused { @nodes.push(Node {}) }
  }

  if @nodes[at].line is not none { fail Fault.repeated_path }
  @nodes[at].line = line
}

// Gives each rule to the folder that it names. Returns those that name none, in the file's order.
pub fn Rulebook.mark(self, edit tree: Tree) -> List<Line> {
  var node_of = Map<Size, Size>.of_pairs([(top, top)])  // for each folder that has one
  for id in 1..tree.folders.size {
    above = node_of.get(tree.folders[id].parent) else continue
    if @nodes[above].below.get(tree.folders[id].name) is some(at) { node_of[id] = at }
  }

  var unmatched = @nodes.map(node => node.line)
  for id, at in node_of {
    if @nodes[at].line is some(line) { tree.set_rule(id, line.rule) }
    unmatched[at] = none
  }

  unmatched.filter_map(line => line).sorted_by(line => line.number)
}
