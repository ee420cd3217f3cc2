// A plan as a district is shown it, with its label, its change for families and its peaks.
import ./bottleneck { are_apart, is_fewest }
import ./chains
import ./clock { Minutes }
import ./district { District, student_minutes }
import ./peak { Peak }
import ./plan { Plan, first_bells, has_full_days, keeps_the_rules }

// `change` is in student-minutes.
pub data Offer { label: Text, plan: Plan, change: Int, peaks: List<Peak> }

// The peaks of the rushes that need the whole fleet.
pub fn Offer.highest_peaks(self) -> List<Peak> {
  @peaks.filter(peak => peak.buses == @plan.buses.size)
}

pub fn Offer.is_in_peak(self, route: Size) -> Bool {
  @highest_peaks().any(peak => peak.routes.has(route))
}

// The busiest rush needs the whole fleet, and no bus can run two routes of the same peak.
spec fn names_its_peak(district: District, plan: Plan, peaks: [Peak]) -> Bool {
  (any peak in peaks { peak.buses == plan.buses.size }) and every peak in peaks {
    peak.buses <= plan.buses.size and are_apart(district, plan.bells, peak.routes)
  }
}

// The plan keeps the rules, and what the offer says about it is true.
pub spec fn is_honest(district: District, high_school_start: Int, offer: Offer) -> Bool {
  keeps_the_rules(district, high_school_start, offer.plan)
    and offer.change == student_minutes(district, first_bells(offer.plan.bells))
    and is_fewest(district, offer.plan.bells, offer.plan.buses.size)
    and names_its_peak(district, offer.plan, offer.peaks)
}

// Chains the routes at these starts, and names the peak. If they break a rule, the program stops.
pub fn Offer.new(
  district: District,
  high_school_start: Minutes,
  label: Str,
  starts: [Int],
) -> Offer {
  claim is_honest(district, high_school_start, result)
  claim first_bells(result.plan.bells) == starts

  buses = chains.fewest_buses(district, starts)
  plan = Plan.new(district, high_school_start, starts, buses) catch rule {
    panic("a plan breaks the rule {rule.name}")
  }

  if not bottleneck.shows_fewest(district, plan.bells, plan.buses) {
    panic("a plan has a bus to spare")
  }

  peaks = peak.find(district, starts)
  if not peaks_fit(district, plan, peaks) { panic("the wrong routes were named as a plan's peak") }
  Offer { label, plan, change: district.change(starts), peaks }
}

fn peaks_fit(district: District, plan: Plan, peaks: [Peak]) -> Bool {
  proved require has_full_days(district, plan.bells)
  claim if result { names_its_peak(district, plan, peaks) }

  for peak in peaks {
    if peak.buses > plan.buses.size { return false }
    if not bottleneck.shows_apart(district, plan.bells, peak.routes) { return false }
  }

  peaks.any(peak => peak.buses == plan.buses.size)
}
