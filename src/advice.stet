// The plan for the present limit, and what higher limits would gain.
import ./budget { Watches, least_limit, leaves_room, spendable }
import ./conflict { can_keep_rules, conflict }
import ./estimate { Estimate }
import ./outline { Branch, outline, spare_supply }
import ./parts {
  can_all_be_followed, is_over, rescans_fit, rescans_fit_or_are_rarest, watched_folders,
}
import ./plan { Plan, extra_parts }
import ./search { propose }
import ./terms { Terms }

// The plan that the search finds for one limit. A plan has an entry for every folder, so the rows
// that show the same one share it.
pub data Candidate {
  searched_for: Watches,  // that limit
  plan: Frozen<Plan>,
  delay: Delay,
  is_over: Bool,  // whether its rescans take longer than is allowed
}

pub type Delay = Duration where it >= 0s

// A higher limit, and the quickest plan that was found for it or a lower one.
pub data Raise { limit: Watches, best: Candidate }

pub data Advice { chosen: Candidate, raises: List<Raise> }

pub fn advise(estimate: Estimate, terms: Terms) -> Advice {
  proved require can_keep_rules(estimate, terms)
  claim keeps_the_rules(result.chosen.plan, estimate, terms)
  claim result.chosen.delay == result.chosen.plan.delay() and result.chosen.has_true_verdict(terms)
  claim every raise in result.raises {
    raise.limit > terms.limit and raise.best.delay <= result.chosen.delay
  }

  claim every at in 1..result.raises.size {
    result.raises[at].best.delay <= result.raises[at - 1].best.delay
  }

  // No gain is promised that would take a plan that the indexer can't follow.
  claim every raise in result.raises {
    raise.best.delay == raise.best.plan.delay() and raise.best.can_be_followed(estimate, terms)
  }

  // Each row's plan is among those that a survey at its limit weighs, and the survey is no slower
  // than any of those that fit.
  claim outline(estimate, terms.min_interval) returns _ and halvings(terms.limit) returns _
  spec outlined = outline(estimate, terms.min_interval)
  claim every raise in result.raises {
    raise.best.is_over
      or (halvings(raise.limit).has(raise.best.searched_for)
        and search_for(raise.best.searched_for, estimate, outlined, terms) is some(found)
        and not found.is_over
        and found.delay == raise.best.delay)
  }

  claim every limit in halvings(terms.limit) {
    if search_for(limit, estimate, outlined, terms) returns some(found) {
      found.is_over or result.chosen.delay <= found.delay
    }
  }

  branches = outline(estimate, terms.min_interval)
  chosen = choose(estimate, branches, terms)
  Advice { chosen, raises: try_higher_limits(chosen, estimate, branches, terms) }
}

// The search is a heuristic, and may do worse with more watches. So this also weighs its plans for
// half the limit, a quarter and so on, which the reports for those limits may have promised.
fn choose(estimate: Estimate, branches: [Branch], terms: Terms) -> Candidate {
  proved require can_keep_rules(estimate, terms)
  claim keeps_the_rules(result.plan, estimate, terms) and result.delay == result.plan.delay()
  claim result.has_true_verdict(terms)
  claim search_for(result.searched_for, estimate, branches, terms) is some(found)
    and identical(found, result)
  claim every limit in halvings(terms.limit) {
    if search_for(limit, estimate, branches, terms) returns some(found) {
      found.is_over or result.delay <= found.delay
    }
  }

  limits = halvings(terms.limit)
  var best = search_for(terms.limit, estimate, branches, terms) else panic("the rules can be kept")
  for at in 1..limits.size {
    invariant keeps_the_rules(best.plan, estimate, terms) and best.delay == best.plan.delay()
    invariant search_for(best.searched_for, estimate, branches, terms) is some(found)
      and identical(found, best)
    invariant every limit in limits[..at] {
      if search_for(limit, estimate, branches, terms) returns some(found) {
        found.is_over or best.delay <= found.delay
      }
    }

    if best.delay == 0s { break }

    found = search_for(limits[at], estimate, branches, terms) else continue
    if not found.is_over and found.delay < best.delay { best = found }
  }

  best
}

// Returns the rows for the raised limits.
fn try_higher_limits(
  chosen: Candidate,
  estimate: Estimate,
  branches: [Branch],
  terms: Terms,
) -> List<Raise> {
  proved require chosen.delay == chosen.plan.delay() and chosen.can_be_followed(estimate, terms)
  proved require search_for(chosen.searched_for, estimate, branches, terms) is some(found)
    and identical(found, chosen)
  claim every raise in result {
    raise.limit > terms.limit and raise.best.delay <= chosen.delay
  }

  claim every raise in result {
    raise.best.delay == raise.best.plan.delay() and raise.best.can_be_followed(estimate, terms)
  }

  var raises = List<Raise>(), best = chosen
  for limit in higher_limits(terms, watchable_folders(estimate)) {
    invariant best.delay <= chosen.delay
    invariant every raise in raises {
      raise.limit > terms.limit and best.delay <= raise.best.delay <= chosen.delay
    }

    invariant best.delay == best.plan.delay() and best.can_be_followed(estimate, terms)
    invariant search_for(best.searched_for, estimate, branches, terms) is some(found)
      and identical(found, best)

    found = search_for(limit, estimate, branches, terms) else panic("no higher limit is refused")

    // A plan for a lower limit fits this one too, so it stands if the search finds none as good.
    if found.delay <= best.delay { best = found }

    // The limit that watches all it can may not be a doubling. If so, a survey at it wouldn't find
    // that earlier plan, and the row would be a false promise.
    if best.is_over or halvings(limit).has(best.searched_for) { raises.push(Raise { limit, best }) }
  }

  raises
}

// Runs the whole search for this limit, in place of the one in `terms`. Returns none if the limit
// would be refused.
fn search_for(limit: Watches, estimate: Estimate, branches: [Branch], terms: Terms) -> Candidate? {
  if spendable(limit, terms.reserve) is none { return none }

  asked = Terms { ..terms, limit }
  if conflict(estimate, asked) is not none { return none }

  plan = plan_for(estimate, branches, asked)
  Candidate {
    searched_for: limit,
    delay: plan.delay(),
    is_over: is_over(plan.parts, terms.scan_load.micros_per_day()),
    plan: Frozen.of(plan),
  }
}

fn plan_for(estimate: Estimate, branches: [Branch], terms: Terms) -> Plan {
  proved require can_keep_rules(estimate, terms)
  claim keeps_the_rules(result, estimate, terms)

  supply = terms.supply()
  proposal = propose(branches, spare_supply(estimate, supply), terms.max_parts)
  Plan.of(estimate, proposal, supply, terms.max_parts)
}

// Returns the limit, and then each lower one that leads to it by doubling.
fn halvings(limit: Watches) -> List<Watches> {
  claim result.size > 0 and result[0] == limit
  claim every lower in result { lower <= limit }

  if limit == 0 or limit % 2 == 1 { [limit] } else { [limit] + halvings(limit / 2) }
}

fn watchable_folders(estimate: Estimate) -> Size {
  var count = 0
  for id, folder in estimate.tree.folders {
    if not folder.is_remote and estimate.rules[id] != :background { count += 1 }
  }

  count
}

// Returns twice and four times the limit, as far as that's of any use, and then the lowest limit at
// which all of these folders can be watched.
fn higher_limits(terms: Terms, folders: Size) -> List<Watches> {
  claim every limit in result { limit > terms.limit }

  enough = least_limit(folders, terms.reserve)
  var limits = [2 * terms.limit, 4 * terms.limit].filter(limit => limit < enough)
  limits.push(enough)
  limits.filter_map(limit => Watches.of(limit)).filter(limit => limit > terms.limit)
}

// All that the administrator may rely on in a plan.
pub spec fn keeps_the_rules(plan: Plan, estimate: Estimate, terms: Terms) -> Bool {
  plan.covers_once(estimate.tree.folders)
    and plan.follows_rules(estimate.tree.folders)
    and can_all_be_followed(plan.parts, terms.min_interval)
    and plan.parts.size <= terms.max_parts + extra_parts(estimate.tree.folders)
    and plan.adds_up(estimate.tree.folders)
    and plan.is_paced(estimate)
    and leaves_room(terms.limit, terms.reserve, plan.watches_needed())
    and plan.watches_needed() == watched_folders(plan.parts)
    and plan.watches_nothing_remote(estimate.tree.folders)
    and rescans_fit_or_are_rarest(plan.parts, terms.scan_load.micros_per_day())
    and (rescans_fit(plan.parts, terms.scan_load.micros_per_day())
      or not estimate.fallback_fits_folders(terms.supply()))
}

pub spec fn Candidate.can_be_followed(self, estimate: Estimate, terms: Terms) -> Bool {
  @plan.covers_once(estimate.tree.folders)
    and @plan.follows_rules(estimate.tree.folders)
    and can_all_be_followed(@plan.parts, terms.min_interval)
}

pub spec fn Candidate.has_true_verdict(self, terms: Terms) -> Bool {
  @is_over == not rescans_fit(@plan.parts, terms.scan_load.micros_per_day())
}

// The administrator who raises the limit to one that's listed, and changes nothing else, gets a
// plan that's no slower than its row, unless that says OVER.
pub proof fn promises_are_kept(estimate: Estimate, terms: Terms, raised: Terms) {
  require can_keep_rules(estimate, terms), can_keep_rules(estimate, raised)
  require identical(raised, Terms { ..terms, limit: raised.limit })

  claim if advise(estimate, terms) returns earlier and advise(estimate, raised) returns later {
    every raise in earlier.raises {
      raise.limit != raised.limit or raise.best.is_over or later.chosen.delay <= raise.best.delay
    }
  }
}
