// Counts the buses that a set of bell times needs, quickly enough for a search to move one school
// after another.
import ./district { District }
import ./matching { Matching }
import ./rush

// A bus can run these two routes in turn if the second one's school starts at least `stagger`
// minutes after the first one's. The routes are positions in their rush.
data Link { from: u32, to: u32, stagger: i32 }

// The links from one school's routes to another's, in order of their stagger. The ones that can be
// driven are always at the front, so moving a school only visits those that change.
data Pair { from: Size, to: Size, links: List<Link> }

type RushCounter {
  pairs: Frozen<List<Pair>>,
  pairs_by_school: Frozen<List<List<Size>>>,
  open_links: List<Size>,
  matching: Matching,
  pairs_visited: Int,
  links_changed: Int = 0,
}

pub type Fleet { pub readonly starts: List<Int>, counters: List<RushCounter> }

// The buses that the busier rush needs, which is the size of the fleet, and those that the other
// does.
pub data Need { buses: Size, off_peak: Size }

// `possible_starts` has a list for each school, in order. A school may only be moved among those.
pub fn Fleet.new(district: District, possible_starts: [List<Int>]) -> Fleet {
  earliest = possible_starts.map(starts => starts[0])
  latest = possible_starts.map(starts => starts[starts.size - 1])
  rushes = rush.split_day(district, earliest, latest)
  counters = rushes.map(each => RushCounter(district, each.routes, earliest, latest))
  Fleet { starts: earliest, counters }
}

pub fn Fleet.move(edit self, school: Size, start: Int) {
  if @starts[school] == start { return }
  @starts[school] = start
  for edit counter in @counters {
    counter.pairs_visited += counter.pairs_by_school[school].size
    for at in 0..counter.pairs_by_school[school].size {
      counter.update(counter.pairs_by_school[school][at], @starts)
    }
  }
}

pub fn Fleet.move_all(edit self, starts: [Int]) {
  for school, start in starts { @move(school, start) }
}

pub fn Fleet.need(edit self) -> Need {
  var need = Need { buses: 0, off_peak: 0 }
  for edit counter in @counters {
    buses = counter.matching.fewest_chains()
    need = Need { buses: max(need.buses, buses), off_peak: min(need.buses, buses) }
  }

  need
}

// What all the moving and counting so far has taken.
pub data Tally { pairs_visited: Int, links_changed: Int, matching_work: Int }

pub fn Fleet.tally(self) -> Tally {
  Tally {
    pairs_visited: @counters.sum(counter => counter.pairs_visited),
    links_changed: @counters.sum(counter => counter.links_changed),
    matching_work: @counters.sum(counter => counter.matching.work),
  }
}

// Starts with every school at its earliest.
fn RushCounter.new(
  district: District,
  routes: [Size],
  earliest: [Int],
  latest: [Int],
) -> RushCounter {
  var matching = Matching(routes.size), links = Map<(Size, Size), List<Link>>()
  for from, from_route in routes {
    for to, to_route in routes {
      stagger = district.stagger_needed(from_route, to_route) else continue
      first = district.routes[from_route].school
      second = district.routes[to_route].school
      if stagger <= earliest[second] - latest[first] {
        matching.link(from, to)
      } else if stagger <= latest[second] - earliest[first] {
        link = Link { from: u32(from), to: u32(to), stagger: i32(stagger) }
        links.get_or_insert((first, second), []).push(link)
      }
    }
  }

  var pairs = List<Pair>(), pairs_by_school = List.filled(earliest.size, List<Size>())
  for (from, to), between in links {
    pairs_by_school[from].push(pairs.size)
    if to != from { pairs_by_school[to].push(pairs.size) }
    pairs.push(Pair { from, to, links: between.sorted_by(link => link.stagger) })
  }

  var counter = RushCounter {
    open_links: List<Size>.filled(pairs.size, 0),
    pairs_visited: pairs.size,
    pairs: Frozen.of(pairs),
    pairs_by_school: Frozen.of(pairs_by_school),
    matching,
  }

  for pair in 0..counter.open_links.size { counter.update(pair, earliest) }
  counter
}

fn RushCounter.update(edit self, index: Size, starts: [Int]) {
  pair = @pairs[index]
  stagger = starts[pair.to] - starts[pair.from]
  var open = @open_links[index]
  while open < pair.links.size and pair.links[open].stagger <= stagger {
    @matching.link(pair.links[open].from, pair.links[open].to)
    open += 1
  }

  while open > 0 and pair.links[open - 1].stagger > stagger {
    open -= 1
    @matching.unlink(pair.links[open].from, pair.links[open].to)
  }

  @links_changed += (open - @open_links[index]).abs()
  @open_links[index] = open
}
