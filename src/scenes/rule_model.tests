// Checks printed plans against a plain model of the rules.
import tasks
import server/scenarios { run_command, write_file }
import ../main { UpToTwelve, with_site }
import ./printed { Row, row_of, rows_of }

// A folder of a generated tree, with the rule that names it.
data RuledFolder { parent: u8, rule: Asked?, is_recent: Bool }

type Asked = watch | background | auto | within(Minutes)
type Minutes = Int where 1 <= it <= 1440
type RuledTree = List<RuledFolder> where 1 <= it.size <= 12

// The usual intervals as a plan words them, and in minutes.
const usual: List<(Text, Int)> = [
  ("1 min", 1),
  ("2 min", 2),
  ("5 min", 5),
  ("15 min", 15),
  ("30 min", 30),
  ("1 h", 60),
  ("2 h", 120),
  ("6 h", 360),
  ("12 h", 720),
  ("24 h", 1440),
]

fn Asked.word(self) -> Str {
  match self {
    :watch => "watch"
    :background => "background"
    :auto => "auto"
    :within(_) => "within"
  }
}

// The most minutes that a rule permits between rescans.
fn Asked.most(self) -> Int {
  match self {
    :watch => 0
    :within(time) => time
    :background | :auto => 1440
  }
}

// The minutes between a row's rescans, which are 0 if it's watched.
fn minutes_of(row: Row) -> Int {
  if row.action == "watch" { return 0 }

  (usual.first_where(known => row.action == "rescan every {known.0}") else panic("it's usual")).1
}

// The simulated disk takes a microsecond to list a folder.
test "a printed plan gives every folder what its nearest rule asks" (
  drawn: RuledTree,
  limit: UpToTwelve,
  reserve: UpToTwelve,
  extra_parts: UpToTwelve,
  doublings: UpToTwelve,
  min_interval: Minutes,
) with scenarios {
  var paths: List<Text> = ["."]
  var asked: List<Asked> = [drawn[0].rule else :auto]
  var lines = List<Text>()
  for id in 1..drawn.size {
    parent = Int(drawn[id].parent) % id
    paths.push(if parent == 0 { "d{id}" } else { "{paths[parent]}/d{id}" })
    asked.push(drawn[id].rule else asked[parent])
  }

  for id, folder in reverse drawn {
    rule = folder.rule else continue
    lines.push(
      "{rule.word()} {if rule is :within(minutes) { "{minutes}m " } else { "" }}{paths[id]}"
    )
  }

  (least, option) = each((1, ""), (Int(min_interval), " --min-interval {min_interval}m"))
  allowance = 1 << doublings
  load = (F64(allowance) / 864e6).to_fixed(15)
  budget =
    "--limit {limit + reserve} --reserve {reserve} --parts {1 + extra_parts} --scan-load {load}"
  with_site([("site/file", "")], rules: lines.join("\n"), () => {
    for path in paths[1..] { write_file("site/{path}/file", "") }
    _ = tasks.sleep(1000h)
    for id in 1..drawn.size {
      if drawn[id].is_recent { write_file("site/{paths[id]}/file", "new") }
    }

    result = run_command("site --rules rules {budget}{option}")
    needed = asked.count(rule => not usual.any(known => least <= known.1 <= rule.most()))
    if needed > limit {
      expect result.exit_code == 2 and result.stdout == ""
      expect result.stderr.ends_with(" --limit {needed + reserve}\n")
      return
    }

    rows = rows_of(result.stdout)
    is_over = result.stdout.contains(" a day, OVER ")
    expect result.exit_code == 0 and result.stderr == ""
    expect rows.size <= 1 + extra_parts + drawn[1..].count(folder => folder.rule is not none)

    var counts = Map<Text, Int>(), watches = 0, scanning = 0
    for id, rule in asked {
      row = row_of(paths[id], rows)
      minutes = minutes_of(row)
      counts.increment(row.branch)
      if minutes == 0 { watches += 1 } else { scanning += 1440 / minutes }

      expect row.rule == rule.word()
      if drawn[id].rule is not none { expect row.branch == paths[id] }
      if drawn[id].rule is none and rule is :watch | :background { expect row.branch != paths[id] }

      if rule == :background { expect minutes == 1440 }

      most = rule.most()
      expect minutes == 0 or least <= minutes <= most
      if is_over and minutes > 0 { expect not usual.any(known => minutes < known.1 <= most) }
    }

    expect counts.size == rows.size
    expect rows.all(row => row.folders == "{counts.get(row.branch) else 0}")
    expect watches <= limit and is_over == (scanning > allowance)

    urgent = asked.count(rule => rule is :watch | :within(_))
    if urgent <= limit and asked.size - urgent <= allowance { expect not is_over }

    watchable = asked.count(rule => rule != :background)
    if watchable <= limit {
      expect watches == watchable and result.stdout.ends_with("would gain nothing.\n")
    } else {
      last_raise = result.stdout.lines().last() else panic("there's a plan")
      expect last_raise.words().list()[..3] == ["{watchable + reserve}", "0", "s"]
    }
  })
}
