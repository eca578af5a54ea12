// Estimates how often each folder changes.
//
// Each branch's count for a day is capped, as activity.stet says, and its folders share what's
// left. A busy branch is left out of the one above it, or an import beside it could hide under its
// high cap. What changes in `background` folders has no effect on any other folder's estimate.
import ./activity { add_changes, daily_cap, no_changes, pace, steadied }
import ./parts { Supply, Totals }
import ./rule { Rule }
import ./tree { Folder, Tree, nearest_rule, top }
import ./window { Window, window_days }

// A surveyed tree, with an estimate of each folder's changes.
pub type Estimate {
  pub readonly tree: Tree,
  pub readonly window: Window,
  pub readonly rules: List<Rule>,  // the one that each folder follows
  changes: List<F64>,
}
  claim @changes.size == @tree.folders.size and @rules.size == @tree.folders.size
  claim every id, rule in @rules { rule == nearest_rule(@tree.folders, id) }

pub fn Estimate.of(take tree: Tree, window: Window) -> Estimate {
  claim identical(result.tree, tree) and result.window == window

  rules = tree.nearest_rules()
  var changes = changes_by_folder(tree, rules, window)
  add_unseen(edit changes, tree.folders, rules)
  Estimate { tree, window, rules, changes }
}

// What one folder adds to its part. No listing is free, even if the clock was too coarse to time
// it.
pub fn Estimate.totals_of(self, id: Size) -> Totals {
  folder = @tree.folders[id]
  Totals {
    folders: 1,
    changes: @changes[id],
    scan_micros: max(folder.scan_micros, 1),
    remote_folders: Int(folder.is_remote),
  }
}

// Whether the folders that follow these rules can all be watched at once.
pub spec fn Estimate.can_watch(self, watches: Int, is_to_watch: fn(Rule) -> Bool) -> Bool {
  @rules.count(is_to_watch) <= watches
    and every id, rule in @rules { not (is_to_watch(rule) and @tree.folders[id].is_remote) }
}

// Whether the `watch` and `within` folders can all be watched, and daily rescans of the others then
// fit. That's the fallback, whatever the division into parts, so no plan may then be OVER.
pub spec fn Estimate.fallback_fits_folders(self, supply: Supply) -> Bool {
  @can_watch(supply.watches, rule => rule is :watch | :within(_))
    and range_list(0, @rules.size).sum(id => {
      if @rules[id] is :watch | :within(_) { 0 } else { max(@tree.folders[id].scan_micros, 1) }
    }) <= supply.scan_micros_per_day
}

// A cap that background changes had a part in would take worth from the other folders. So there are
// two layers, and each is judged as if the other never changed.
type Layer = foreground | background

fn layer_of(rule: Rule) -> Layer {
  if rule == :background { :background } else { :foreground }
}

// Returns how many changes each folder counts for, over the whole window. These can be added up for
// any set of folders, but the caps are on branches, so pass another set's sum through `borne_out`.
fn changes_by_folder(tree: Tree, rules: [Rule], window: Window) -> List<F64> {
  var changes = List.filled(rules.size, 0.0)
  add_shares(edit changes, :foreground, tree.folders, rules, window)
  if rules.has(:background) {
    add_shares(edit changes, :background, tree.folders, rules, window)
  }

  changes
}

// Adds what the changes in one layer's folders are worth.
fn add_shares(edit totals: [F64], layer: Layer, folders: [Folder], rules: [Rule], window: Window) {
  // Going up, a branch has its own folder's changes and what its children's branches count for,
  // unless they stand alone.
  var branches = List.filled(folders.size, no_changes)
  var stands_alone = List.filled(folders.size, false)
  for id in reverse 0..folders.size {
    if layer_of(rules[id]) == layer { add_changes(edit branches[id], folders[id].changed, window) }

    // No background rule's folders may affect another's, so each rule's are judged by themselves.
    is_kept_apart = layer == :background and folders[id].rule is not none
    stands_alone[id] = id == top or is_kept_apart or pace(branches[id]) == :busy
    if stands_alone[id] { continue }

    for day, changes in steadied(branches[id]) { branches[folders[id].parent][day] += changes }
  }

  // Going down, every change in a capped branch loses the same share of its worth.
  caps = branches.map(daily_cap)
  var worth = List.filled(folders.size, 0.0)
  for day in 0..window_days {
    for id, folder in folders {
      changes = Int(branches[id][day])
      if changes == 0 { continue }

      inherited = if stands_alone[id] { 1.0 } else { worth[folder.parent] }
      worth[id] = inherited * F64(min(changes, caps[id])) / F64(changes)
      if layer_of(rules[id]) != layer { continue }

      totals[id] += worth[id] * F64(folder.changed.count(change => window.days_of(change).has(day)))
    }
  }
}

// A folder that hasn't changed lately still might, so the folders share one change that's unseen.
fn add_unseen(edit changes: [F64], folders: [Folder], rules: [Rule]) {
  // The folders inside a background branch come and go as it changes. They mustn't make anyone's
  // share smaller, so the branch counts as one folder, even if it has more background rules in it.
  var sharers = 1
  for id in 1..folders.size {
    is_inside_background = rules[id] == :background and rules[folders[id].parent] == :background
    if not is_inside_background { sharers += 1 }
  }

  // But each of those rules has a row, and no row may count as never changing. So every background
  // rule's own folder gets a share, whether or not it was counted above.
  for id, folder in folders {
    is_below_background_rule = rules[id] == :background and folder.rule is none
    if not is_below_background_rule { changes[id] += 1.0 / F64(sharers) }
  }
}
