// Writes plans out in full, bus by bus.
import csv
import unicode
import ./clock
import ./district { District }
import ./offer { Offer }
import ./plan { Trip }

pub fn as_text(district: District, offer: Offer) -> Text {
  var schools: List<List<Text>> = [["School", "Today", "First bell", "Last bell"]]
  for index, school in district.schools {
    bells = offer.plan.bells[index]
    times = [school.start_today, bells.start, bells.end].map(time => clock.show(time))
    schools.push([school.name] + times)
  }

  var trips: List<List<Text>> = [["Bus", "Route", "School", "Drive", "Begins", "Ends", "Peak"]]
  for number, bus in offer.plan.buses {
    for at, trip in bus {
      route = district.routes[trip.route]
      trips.push([
        if at == 0 { "{number + 1}" } else { "" },
        route.name,
        district.schools[route.school].name,
        if drive_before(district, bus, at) is some(minutes) { "{minutes} min" } else { "" },
        clock.show(trip.begins),
        clock.show(trip.ends),
        if offer.is_in_peak(trip.route) { "yes" } else { "" },
      ])
    }
  }

  parts = [
    "Plan {offer.label} needs {offer.plan.buses.size.with_noun("bus", "buses")}.\n",
    unicode.format_table(schools, [:left, :right, :right, :right]),
    unicode.format_table(trips, [:right, :left, :left, :right, :right, :right, :left]),
  ]

  parts.join("\n")
}

// Each plan has a row for each route, and then one for each school that has no routes.
pub fn as_csv(district: District, offers: [Offer]) -> Text {
  var out = csv.Writer.for_people(',', line_ending: :lf)
  out.write_row([
    "plan", "bus", "route", "period", "school", "first_bell", "last_bell", "drive_minutes",
    "begins", "ends", "peak",
  ])
  for offer in offers {
    for number, bus in offer.plan.buses {
      for at, trip in bus {
        route = district.routes[trip.route]
        bells = offer.plan.bells[route.school]
        out.write_row([
          offer.label,
          "{number + 1}",
          route.name,
          route.period.name,
          district.schools[route.school].name,
          clock.show(bells.start),
          clock.show(bells.end),
          if drive_before(district, bus, at) is some(minutes) { "{minutes}" } else { "" },
          clock.show(trip.begins),
          clock.show(trip.ends),
          if offer.is_in_peak(trip.route) { "yes" } else { "no" },
        ])
      }
    }

    for index, school in district.schools {
      if district.routes.any(route => route.school == index) { continue }
      bells = offer.plan.bells[index]
      (first_bell, last_bell) = (clock.show(bells.start), clock.show(bells.end))
      out.write_row([offer.label, "", "", "", school.name, first_bell, last_bell, "", "", "", ""])
    }
  }

  out.take_text()
}

// The travel time from the bus's previous route. Its first route has none.
fn drive_before(district: District, bus: [Trip], at: Size) -> Int? {
  previous = try bus.get(at - 1)
  district.travel_minutes(previous.route, bus[at].route)
}
