import ./input
import ./plan { any_time }
import ./samples { policy, two_schools }

test "peaks are refused if they overlap, or misstate the fleet" {
  district = input.parse(two_schools(), policy)
  offer = Offer(district, any_time, "A1", [485, 450])
  morning = Peak { span: :morning, buses: 2, routes: [0, 1] }
  expect peaks_fit(district, offer.plan, [morning])
  expect not peaks_fit(district, offer.plan, [Peak { ..morning, routes: [1, 2] }])
  expect not peaks_fit(district, offer.plan, [Peak { ..morning, buses: 1 }])
  expect not peaks_fit(district, offer.plan, [morning, Peak { ..morning, buses: 3 }])
}
