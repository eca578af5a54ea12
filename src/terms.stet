// The options that a plan is made for.
import ./budget { Reserve, ScanLoad, Watches, spendable }
import ./parts { Supply }
import ./plan { PartCount }
import ./rule { Minutes }

// What the administrator allows.
pub data Terms {
  limit: Watches,
  reserve: Reserve,
  scan_load: ScanLoad,
  max_parts: PartCount,
  min_interval: Minutes = 1,
  has_rules: Bool = false,  // whether there's a file of them, even an empty one
} where spendable(limit, reserve) is not none

pub fn Terms.supply(self) -> Supply {
  Supply {
    watches: spendable(@limit, @reserve) else panic("the reserve fits in the limit"),
    scan_micros_per_day: @scan_load.micros_per_day(),
    min_interval: @min_interval,
  }
}
