// Prices the bell times that a board has brought.
import ./bell_times
import ./district { District }
import ./study { Offer }

// A way in which proposed starts break the rules that every plan keeps. A group's first school
// stands for it.
pub type Objection =
  | bad_start(school: Size, start: Int)  // It's outside the range, or means too early a pickup.
  | split_group(Size)
  | too_many_tiers(count: Size, limit: Int)

pub type Proposal = not_given | priced(Offer) | refused(List<Objection>)

pub fn Proposal.offers(self) -> List<Offer> {
  if self is :priced(offer) { [offer] } else { [] }
}

pub const label = "P1"

pub fn price(district: District, proposed: List<Int>?) -> Proposal {
  starts = proposed else return :not_given
  objections = objections_to(district, starts)
  if not objections.is_empty() { return :refused(objections) }
  :priced(study.offer_at(district, 0, label, starts))
}

// Returns all that's wrong with these starts: schools, then groups, then tiers.
fn objections_to(district: District, starts: [Int]) -> List<Objection> {
  require starts.size == district.schools.size

  var objections = List<Objection>()
  for school, start in starts {
    allowed = bell_times.window(district, [school], 0)
    if not allowed.first <= start <= allowed.last { objections.push(:bad_start(school, start)) }
  }

  for school in district.leaders() {
    if district.tied_to(school).any(other => starts[other] != starts[school]) {
      objections.push(:split_group(school))
    }
  }

  tiers = district.tier_times(starts).size
  if district.policy.tier_limit is some(limit) and tiers > limit {
    objections.push(:too_many_tiers(tiers, limit))
  }

  objections
}
