import ./tree { Folder }

// The top, and then news, news/2027, "board papers" and "board papers/news".
fn site() -> Tree {
  var tree = Tree.new()
  news = tree.add(Folder { name: "news", parent: top })
  _ = tree.add(Folder { name: "2027", parent: news })
  papers = tree.add(Folder { name: "board papers", parent: top })
  _ = tree.add(Folder { name: "news", parent: papers })
  tree
}

// Returns the folders that get a rule, and the numbers of the lines that have no effect.
fn marked(contents: [u8], take tree: Tree = site()) -> (List<(Int, Rule)>, List<Int>) {
  unmatched = Rulebook.parse(contents).mark(edit tree)
  var rules = List<(Int, Rule)>()
  for id, folder in tree.folders {
    if folder.rule is some(rule) { rules.push((id, rule)) }
  }

  (rules, unmatched.map(line => Int(line.number)))
}

test "each rule goes to the folder at its whole path" {
  expect marked("auto news/2027\nwatch news\nbackground .\nwithin 20m board papers")
    == ([(0, :background), (1, :watch), (2, :auto), (3, :within(20))], [])
}

test "white space, blank lines and comments are ignored" {
  contents =
    concat(["\u{feff}# caf", [0xe9], "\r\n\r\n \t# watch .\n\t within \t2h  news \u{b}\r\n"])
  expect marked(contents) == ([(1, :within(120))], [])
  expect marked("") == ([], [])
}

test "a rule that names no folder has no effect, and its line is reported" {
  expect marked(
    "watch nwes/2027\n\nauto news/*\nwatch nwes\nwatch news # now\nauto 2027\nwatch News"
  ) == ([], [1, 3, 4, 5, 6, 7])
}

test "a time is in whole minutes or hours, from 1m to 24h" {
  expect ["1m", "90m", "1440m", "1h", "24h"].map(minutes_in) == [1, 90, 1440, 60, 1440]
  time = each("0m", "0h", "1441m", "25h", "60s", "1.5h", "1h30m", "-1m", "+1m", "20", "m", "20M")
  expect Rulebook.parse("within {time} news") fails BadLine { number: 1, fault: :bad_time }
}

test "a huge time doesn't overflow" {
  time = each("9223372036854775807h", "307445734561825861h", "99999999999999999999m")
  expect Rulebook.parse("within {time} news") fails BadLine { number: 1, fault: :bad_time }
}

test "a bad line is refused by its number among all lines" {
  (line, fault) = each(
    ("Watch news", Fault.unknown_word),
    ("watchnews", Fault.unknown_word),
    ("within news", Fault.bad_time),
    ("watch ", Fault.bad_path),
    ("within 20m", Fault.bad_path),
    ("watch old", Fault.repeated_path),
    (`auto \x6Fl\x64`, Fault.repeated_path),
  )

  expect Rulebook.parse("# Rules\n\nwatch old\n{line}\nnonsense") fails BadLine { number: 4, fault }
}

test "a path that no plan could print is malformed" {
  path = each("news/", "/news", "./news", "a//b", "a/../b", "..", `a\b`, `a\`, `a\x2`, `a\x2g`)
  expect Rulebook.parse("watch {path}") fails BadLine { number: 1, fault: :bad_path }
}

test "any contents are read or refused" (contents: List<u8>, has_word: Bool) {
  _ = marked(concat([if has_word { "watch " } else { "" }, contents])) catch _ { return }
}
