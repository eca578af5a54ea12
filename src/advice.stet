// The plan for the present limit, and what higher limits would gain.
import ./budget { Watches, least_limit, leaves_room, spendable }
import ./conflict { can_keep_rules, conflict }
import ./estimate { Estimate }
import ./outline { Branch, outline, spare_supply }
import ./parts {
  can_all_be_followed, rescans_fit, rescans_fit_or_are_rarest, scan_micros_per_day, watched_folders,
}
import ./plan { Plan, extra_parts }
import ./search { propose }
import ./terms { Terms }

// What a limit would give. `is_over` says that its rescans take longer than is allowed.
pub data Raise {
  limit: Watches,
  delay: Duration,
  is_over: Bool,
  searched_at: Watches,   // the limit for which the search found its plan
  plan: ProofOnly<Plan>,  // the one that the delay comes from
}

fn Raise.of(found: Found, limit: Watches) -> Raise {
  claim result.limit == limit and result.delay == found.delay
  claim identical(result.plan, found.plan)

  Raise {
    limit,
    delay: found.delay,
    is_over: found.is_over,
    searched_at: found.limit,
    plan: proof_only(found.plan),
  }
}

pub spec fn Raise.can_be_followed(self, estimate: Estimate, terms: Terms) -> Bool {
  @plan.covers_once(estimate.tree.folders)
    and @plan.follows_rules(estimate.tree.folders)
    and can_all_be_followed(@plan.parts, terms.min_interval)
}

pub data Advice { plan: Plan, delay: Duration, raises: List<Raise> }

// All that the administrator may rely on in a plan.
pub spec fn keeps_the_rules(plan: Plan, estimate: Estimate, terms: Terms) -> Bool {
  plan.covers_once(estimate.tree.folders)
    and plan.follows_rules(estimate.tree.folders)
    and can_all_be_followed(plan.parts, terms.min_interval)
    and plan.parts.size <= terms.max_parts + extra_parts(estimate.tree.folders)
    and plan.adds_up(estimate.tree.folders)
    and plan.is_paced(estimate)
    and leaves_room(terms.limit, terms.reserve, plan.watches_needed())
    and plan.watches_needed() == watched_folders(plan.parts)
    and plan.watches_nothing_remote(estimate.tree.folders)
    and rescans_fit_or_are_rarest(plan.parts, terms.scan_load.micros_per_day())
    and (rescans_fit(plan.parts, terms.scan_load.micros_per_day())
      or not estimate.fallback_fits_folders(terms.supply()))
}

pub fn advise(estimate: Estimate, terms: Terms) -> Advice {
  proved require can_keep_rules(estimate, terms)
  claim keeps_the_rules(result.plan, estimate, terms)
  claim result.delay == result.plan.delay()
  claim every raise in result.raises { raise.limit > terms.limit and raise.delay <= result.delay }
  claim every at in 1..result.raises.size { result.raises[at].delay <= result.raises[at - 1].delay }

  // No gain is promised that would take a plan that the indexer can't follow.
  claim every raise in result.raises {
    raise.delay == raise.plan.delay() and raise.can_be_followed(estimate, terms)
  }

  // Each row's plan is among those that a survey at its limit weighs, and the survey is no slower
  // than any of those that fit.
  claim outline(estimate, terms.min_interval) returns _ and halvings(terms.limit) returns _
  claim every raise in result.raises {
    raise.is_over
      or (halvings(raise.limit).has(raise.searched_at)
        and found_at(estimate, outline(estimate, terms.min_interval), terms, raise.searched_at)
          is some(found)
        and not found.is_over
        and found.delay == raise.delay)
  }

  claim every limit in halvings(terms.limit) {
    if found_at(estimate, outline(estimate, terms.min_interval), terms, limit) returns some(found) {
      found.is_over or result.delay <= found.delay
    }
  }

  branches = outline(estimate, terms.min_interval)
  chosen = choose(estimate, branches, terms)
  delay = chosen.delay

  var raises = List<Raise>(), best = Raise.of(chosen, terms.limit)
  for limit in higher_limits(terms, watchable_folders(estimate)) {
    invariant best.delay <= delay
    invariant every raise in raises {
      raise.limit > terms.limit and best.delay <= raise.delay <= delay
    }

    invariant best.delay == best.plan.delay() and best.can_be_followed(estimate, terms)
    invariant found_at(estimate, branches, terms, best.searched_at) is some(found)
      and found.is_over == best.is_over
      and found.delay == best.delay

    found = found_at(estimate, branches, terms, limit) else panic("a higher limit is never refused")

    // A plan for a lower limit fits this one too, so it stands if the search finds none as good.
    best = if found.delay <= best.delay { Raise.of(found, limit) } else { Raise { ..best, limit } }

    // The limit that watches all it can may not be a doubling. If so, a survey at it wouldn't find
    // that earlier plan, and the row would be a false promise.
    if best.is_over or halvings(limit).has(best.searched_at) { raises.push(best) }
  }

  Advice { plan: take chosen.plan, delay, raises }
}

// The administrator who raises the limit to one that's listed, and changes nothing else, gets a
// plan that's no slower than its row, unless that says OVER.
pub proof fn promises_are_kept(estimate: Estimate, terms: Terms, raised: Terms) {
  require can_keep_rules(estimate, terms), can_keep_rules(estimate, raised)
  require identical(raised, Terms { ..terms, limit: raised.limit })

  claim if advise(estimate, terms) returns earlier and advise(estimate, raised) returns later {
    every raise in earlier.raises {
      raise.limit != raised.limit or raise.is_over or later.delay <= raise.delay
    }
  }
}

// The search's plan for one limit.
data Found { limit: Watches, plan: Plan, delay: Delay, is_over: Bool }

type Delay = Duration where it >= 0s

// The search is a heuristic, and may do worse with more watches. So this also weighs its plans for
// half the limit, a quarter and so on, which the reports for those limits may have promised.
fn choose(estimate: Estimate, branches: [Branch], terms: Terms) -> Found {
  proved require can_keep_rules(estimate, terms)
  claim keeps_the_rules(result.plan, estimate, terms) and result.delay == result.plan.delay()
  claim found_at(estimate, branches, terms, result.limit) is some(found)
    and identical(found, result)
  claim every limit in halvings(terms.limit) {
    if found_at(estimate, branches, terms, limit) returns some(found) {
      found.is_over or result.delay <= found.delay
    }
  }

  limits = halvings(terms.limit)
  var best = found_at(estimate, branches, terms, terms.limit) else panic("the rules can be kept")
  for at in 1..limits.size {
    invariant keeps_the_rules(best.plan, estimate, terms) and best.delay == best.plan.delay()
    invariant found_at(estimate, branches, terms, best.limit) is some(found)
      and identical(found, best)
    invariant every limit in limits[..at] {
      if found_at(estimate, branches, terms, limit) returns some(found) {
        found.is_over or best.delay <= found.delay
      }
    }

    if best.delay == 0s { break }

    found = found_at(estimate, branches, terms, limits[at]) else continue
    if not found.is_over and found.delay < best.delay { best = found }
  }

  best
}

// Returns the limit, and then each lower one that leads to it by doubling.
fn halvings(limit: Watches) -> List<Watches> {
  claim result.size > 0 and result[0] == limit
  claim every lower in result { lower <= limit }

  if limit == 0 or limit % 2 == 1 { [limit] } else { [limit] + halvings(limit / 2) }
}

// Returns none if this limit would be refused.
fn found_at(estimate: Estimate, branches: [Branch], terms: Terms, limit: Watches) -> Found? {
  if spendable(limit, terms.reserve) is none { return none }

  asked = Terms { ..terms, limit }
  if conflict(estimate, asked) is not none { return none }

  plan = plan_for(estimate, branches, asked)
  is_over = scan_micros_per_day(plan.parts) > terms.scan_load.micros_per_day()
  Found { limit, delay: plan.delay(), is_over, plan }
}

fn plan_for(estimate: Estimate, branches: [Branch], terms: Terms) -> Plan {
  proved require can_keep_rules(estimate, terms)
  claim keeps_the_rules(result, estimate, terms)

  supply = terms.supply()
  proposal = propose(branches, spare_supply(estimate, supply), terms.max_parts)
  Plan.of(estimate, proposal, supply, terms.max_parts)
}

fn watchable_folders(estimate: Estimate) -> Size {
  var count = 0
  for id, folder in estimate.tree.folders {
    if not folder.is_remote and estimate.rules[id] != :background { count += 1 }
  }

  count
}

// Returns twice and four times the limit, as far as that's of any use, and then the lowest limit at
// which all of these folders can be watched.
fn higher_limits(terms: Terms, folders: Size) -> List<Watches> {
  claim every limit in result { limit > terms.limit }

  enough = least_limit(folders, terms.reserve)
  var limits = [2 * terms.limit, 4 * terms.limit].filter(limit => limit < enough)
  limits.push(enough)
  limits.filter_map(limit => Watches.of(limit)).filter(limit => limit > terms.limit)
}
