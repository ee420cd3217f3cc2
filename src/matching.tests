import graph
import random

fn fewest_chains_by_library(size: Size, links: Set<(Int, Int)>) -> Int {
  edges = links.map(((from, to)) => (from, size + to))
  network = graph.Network.undirected(2 * size, edges) else panic("the nodes are in range")
  size - network.maximum_matching().count(mate => mate is not none) / 2
}

test "rearranges a chain to make room for another node" {
  var matching = Matching.new(4)
  matching.link(0, 2)
  matching.link(0, 3)
  expect matching.fewest_chains() == 3
  matching.link(1, 2)
  expect matching.fewest_chains() == 2
  matching.unlink(0, 3)
  expect matching.fewest_chains() == 3
}

test "agrees with the graph library as links come and go" {
  size = each(2, 9, 64, 65, 150)
  var rng = random.new(size), matching = Matching.new(size), links = Set<(Int, Int)>()
  for _ in 0..100 {
    for _ in 0..1 + size / 4 {
      to = 1 + rng.below(size - 1)
      from = rng.below(to)
      matching.link(from, to)
      links.add((from, to))
    }

    for link in links.keys() {
      if rng.chance(0.1) {
        matching.unlink(link.0, link.1)
        _ = links.swap_remove(link)
      }
    }

    expect matching.fewest_chains() == fewest_chains_by_library(size, links)
  }
}
