// Prices the bell times that a board has brought.
part proofs/proposal

import ./bell_times { StartFault, is_to_blame }
import ./district { District, are_the_tiers, are_tied, leads }
import ./offer { Offer, is_honest }
import ./plan { Plan, any_time, first_bells, keeps_the_rules, starts_among }

// A way in which proposed starts break the rules that every plan keeps. A group's first school
// stands for it.
pub type Objection =
  | bad_start(school: Size, start: Int, fault: StartFault)
  | split_group(Size)
  | too_many_tiers(count: Size, limit: Int)

pub type Proposal = not_given | priced(Offer) | refused(List<Objection>)

pub fn Proposal.offers(self) -> List<Offer> {
  if self is :priced(offer) { [offer] } else { [] }
}

pub const label = "P1"

spec fn is_true(district: District, starts: [Int], objection: Objection) -> Bool {
  match objection {
    :bad_start(school, start, fault) =>
      starts.get(school) == start and is_to_blame(district, school, start, fault)
    :split_group(first) => leads(district, first) and any other, start in starts {
      are_tied(district, first, other) and starts.get(first) != start
    }
    :too_many_tiers(count, limit) => district.policy.tier_limit is some(most)
      and limit == most
      and count > limit
      and any times: List<Int> {
        times.size == count and are_the_tiers(district, starts, times)
      }
  }
}

spec fn no_plan_has(district: District, starts: [Int]) -> Bool {
  every plan: Plan {
    first_bells(plan.bells) != starts or not keeps_the_rules(district, any_time, plan)
  }
}

pub fn price(district: District, proposed: List<Int>?) -> Proposal {
  require if proposed is some(starts) { starts.size == district.schools.size }
  claim (result is :not_given) == (proposed is none)

  // It keeps the rules, and has the fewest buses that the proposed starts allow.
  claim if result is :priced(offer) and proposed is some(starts) {
    first_bells(offer.plan.bells) == starts and is_honest(district, any_time, offer)
  }

  claim if result is :refused(objections) and proposed is some(starts) {
    not objections.is_empty()
      and every objection in objections { is_true(district, starts, objection) }
  }

  // The harm, without regard to the objections. A board is never turned away if its starts could be
  // a plan.
  claim if result is :refused(_) and proposed is some(starts) { no_plan_has(district, starts) }

  starts = proposed else return :not_given
  objections = objections_to(district, starts)
  if not objections.is_empty() {
    proof rules_out_every_plan(district, starts, objections[0])
    return :refused(objections)
  }

  :priced(Offer(district, any_time, label, starts))
}

// Returns all that's wrong with these starts: schools, then groups, then tiers.
fn objections_to(district: District, starts: [Int]) -> List<Objection> {
  require starts.size == district.schools.size
  claim every objection in result { is_true(district, starts, objection) }

  var objections = List<Objection>()
  for school, start in starts {
    fault = bell_times.start_fault(district, school, start) else continue
    objections.push(:bad_start(school, start, fault))
  }

  for school in district.leaders() {
    if district.tied_to(school).any(other => starts[other] != starts[school]) {
      objections.push(:split_group(school))
    }
  }

  tiers = district.tier_times(starts).size
  if district.policy.tier_limit is some(limit) and tiers > limit {
    objections.push(:too_many_tiers(tiers, limit))
  }

  objections
}
