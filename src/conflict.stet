// Refuses the rules that need more watches than there are, or a watch where none would work.
import ./budget { least_limit, leaves_room }
import ./estimate { Estimate }
import ./parts { needs_watch }
import ./rule { Rule }
import ./terms { Terms }

// Why no plan can keep the rules that need watches. `first_within` is the path of a `within` branch
// that's among them.
pub type Conflict =
  | remote_folder(path: Text, rule: Rule)
  | too_few_watches(needed: Size, least_limit: Int, first_within: Text?)

pub spec fn can_keep_rules(estimate: Estimate, terms: Terms) -> Bool {
  estimate.can_watch(terms.supply().watches, rule => needs_watch(rule, terms.min_interval))
}

pub fn conflict(estimate: Estimate, terms: Terms) -> Conflict? {
  claim (result is none) == can_keep_rules(estimate, terms)
  claim if result is some(:too_few_watches(needed, limit, _)) {
    needed == estimate.rules.count(rule => needs_watch(rule, terms.min_interval))
      and leaves_room(limit, terms.reserve, needed)
      and not leaves_room(limit - 1, terms.reserve, needed)
      and estimate.can_watch(needed, rule => needs_watch(rule, terms.min_interval))
  }

  for id, rule in estimate.rules {
    if needs_watch(rule, terms.min_interval) and estimate.tree.folders[id].is_remote {
      return :remote_folder(estimate.tree.path(id), rule)
    }
  }

  needed = estimate.rules.count(rule => needs_watch(rule, terms.min_interval))
  if needed <= terms.supply().watches { return none }

  first_within = estimate.rules
    .find_where(rule => rule != :watch and needs_watch(rule, terms.min_interval))
    .map(id => estimate.tree.path(id))
  :too_few_watches(needed, least_limit(needed, terms.reserve), first_within)
}
