// Water-filling: finds the common level at which some vessels hold a given total. Here a level is a
// utilization, and what's held is traffic.

// Holds nothing at the level `base`, and `width` more for each unit of level, within its bounds.
// A negative amount is traffic that's taken away.
pub data Vessel { base: F64, width: F64, least: F64, most: F64 }

pub fn Vessel.amount(self, level: F64) -> F64 { @unbounded_amount(level).clamp(@least, @most) }

fn Vessel.unbounded_amount(self, level: F64) -> F64 { (level - @base) * @width }

// This is Bitran and Hax's method. Each pass solves as if the vessels had no bounds, apart from
// those that are already known to be at one. That narrows the level's range, which pins more of
// them.
pub fn find_level(vessels: [Vessel], total: F64) -> F64 {
  require not vessels.is_empty()

  var low = -F64.infinity(), high = F64.infinity(), level = 0.0
  var last_free_count = vessels.size + 1
  loop {
    decreases last_free_count

    var rest = total, width = 0.0, free_count = 0
    for vessel in vessels {
      if vessel.unbounded_amount(low) >= vessel.most {
        rest -= vessel.most
      } else if vessel.unbounded_amount(high) <= vessel.least {
        rest -= vessel.least
      } else {
        rest += vessel.base * vessel.width
        width += vessel.width
        free_count += 1
      }
    }

    if not (0 < free_count < last_free_count) { return level }
    last_free_count = free_count
    level = rest / width
    if vessels.sum(vessel => vessel.amount(level)) > total { high = level } else { low = level }
  }
}
