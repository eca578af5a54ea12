// The plan for the present limit, and what higher limits would gain.
import ./budget { Reserve, ScanLoad, Watches, least_limit, leaves_room, spendable }
import ./outline { Branch, outline }
import ./parts { Supply }
import ./plan { Estimate, Plan }
import ./search { propose }

pub type PartCount = Int where it >= 1

// What the administrator allows.
pub data Terms { limit: Watches, reserve: Reserve, scan_load: ScanLoad, max_parts: PartCount }
  where spendable(limit, reserve) is not none

pub fn Terms.supply(self) -> Supply {
  Supply {
    watches: spendable(@limit, @reserve) else panic("the reserve fits in the limit"),
    scan_micros_per_day: @scan_load.micros_per_day(),
  }
}

// The expected delay at a higher limit.
pub data Raise { limit: Watches, delay: Duration }

pub data Advice { plan: Plan, delay: Duration, raises: List<Raise> }

pub fn advise(estimate: Estimate, terms: Terms) -> Advice {
  claim result.plan.covers_once(estimate.tree.folders)
  claim result.plan.is_paced(estimate)
  claim leaves_room(terms.limit, terms.reserve, result.plan.watches_needed())
  claim every raise in result.raises { raise.limit > terms.limit and raise.delay <= result.delay }
  claim every at in 1..result.raises.size { result.raises[at].delay <= result.raises[at - 1].delay }

  branches = outline(estimate)
  plan = plan_for(estimate, branches, terms)
  delay = plan.delay()

  var raises = List<Raise>(), least_delay = delay
  for limit in higher_limits(terms, estimate.tree.folders.count(folder => not folder.is_remote)) {
    invariant least_delay <= delay
    invariant every raise in raises {
      raise.limit > terms.limit and least_delay <= raise.delay <= delay
    }

    // A plan for a lower limit fits this one too, so it stands if the search finds none as good.
    least_delay = min(least_delay, plan_for(estimate, branches, Terms { ..terms, limit }).delay())
    raises.push(Raise { limit, delay: least_delay })
  }

  Advice { plan, delay, raises }
}

fn plan_for(estimate: Estimate, branches: [Branch], terms: Terms) -> Plan {
  claim result.covers_once(estimate.tree.folders)
  claim result.is_paced(estimate)
  claim leaves_room(terms.limit, terms.reserve, result.watches_needed())

  supply = terms.supply()
  Plan.of(estimate, propose(branches, supply, terms.max_parts), supply)
}

// Returns twice and four times the limit, as far as that's of any use, and then the lowest limit at
// which all of these folders can be watched.
fn higher_limits(terms: Terms, folders: Size) -> List<Watches> {
  claim every limit in result { limit > terms.limit }

  enough = least_limit(folders, terms.reserve)
  var limits = [2 * terms.limit, 4 * terms.limit].filter(limit => limit < enough)
  limits.push(enough)
  limits.filter_map(limit => Watches.of(limit)).filter(limit => limit > terms.limit)
}
