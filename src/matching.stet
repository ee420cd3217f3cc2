// Splits the nodes of a graph with no cycles into the fewest chains, and keeps that up to date as
// links come and go. Each node is matched with the one after it in its chain, so the fewest chains
// come from the largest matching. A small change leaves most of the matching as it was, which makes
// this far quicker than starting again.

pub type Matching {
  // The sets of nodes here have a bit for each, in this many words.
  words: Size,
  // A set for each node, of the nodes that may come after it.
  links: List<u64>,
  // The set of nodes that begin a chain.
  heads: List<u64>,
  next: List<Size?>,
  previous: List<Size?>,
  // The words and nodes that its searches have gone through.
  pub readonly work: Int = 0,
  // The rest is working space for `try_to_extend`.
  unexplored: List<u64>,
  unseen: List<u64>,
  reached_from: List<Size>,
  queue: List<Size> = [],
}

fn bit(node: Size) -> u64 { u64(1) << (node % 64) }

pub fn Matching.new(size: Size) -> Matching {
  words = size.ceil_div(64)
  Matching {
    words,
    links: List.filled(size * words, u64(0)),
    heads: List.filled(words, u64.max_value()),
    next: List<Size?>.filled(size, none),
    previous: List<Size?>.filled(size, none),
    unexplored: List.filled(words, u64(0)),
    unseen: List.filled(words, u64(0)),
    reached_from: List<Size>.filled(size, 0),
  }
}

pub fn Matching.link(edit self, from: Size, to: Size) { @links[from * @words + to / 64] |= bit(to) }

// Links `from` to everything that `via` is linked to.
pub fn Matching.link_onward(edit self, from: Size, via: Size) {
  for word in 0..@words { @links[from * @words + word] |= @links[via * @words + word] }
}

pub fn Matching.unlink(edit self, from: Size, to: Size) {
  @links[from * @words + to / 64] &= ~bit(to)
  if @next[from] == to {
    @next[from] = none
    @previous[to] = none
    @heads[to / 64] |= bit(to)
  }
}

// Joins chains until there are as few as possible, and returns how many there are.
pub fn Matching.fewest_chains(edit self) -> Size {
  @unexplored.fill(u64.max_value())
  var chains = 0
  for node in 0..@next.size {
    if @next[node] is not none { continue }
    if not @try_to_extend(node) { chains += 1 }
    @work += (@queue.size + 1) * (@words + 4)
  }

  chains
}

// Returns a set of nodes with no link between any two, and at least one for each chain. If links
// are transitive, there's no larger such set. This is Fulkerson's proof of Dilworth's theorem: take
// the nodes that the failed searches left from and never arrived at.
pub fn Matching.unlinked_nodes(edit self) -> List<Size> {
  _ = @fewest_chains()
  var nodes = List<Size>()
  for node, next in @next {
    was_left = if next is some(after) { @was_reached(after) } else { true }
    if was_left and not @was_reached(node) { nodes.push(node) }
  }

  nodes
}

fn Matching.was_reached(self, node: Size) -> Bool { (@unexplored[node / 64] & bit(node)) == 0 }

// Looks for a node to put after `tail`, which ends a chain. It may take one from another chain, if
// the node that loses it can be given another in the same way.
fn Matching.try_to_extend(edit self, tail: Size) -> Bool {
  @unseen.copy_from(@unexplored)
  @queue.clear()
  @queue.push(tail)
  var position = 0
  while position < @queue.size {
    from = @queue[position]
    position += 1
    for word in 0..@words {
      var found = @links[from * @words + word] & @unseen[word]
      if found == 0 { continue }
      if (found & @heads[word]) != 0 {
        @join(from, word * 64 + (found & @heads[word]).trailing_zeros())
        return true
      }

      @unseen[word] &= ~found
      while found != 0 {
        to = word * 64 + found.trailing_zeros()
        found &= found - 1
        @reached_from[to] = from
        @queue.push(@previous[to] else panic("only the head of a chain has nothing before it"))
      }
    }
  }

  // Whatever a failed search saw is a dead end for the later ones too.
  @unexplored.copy_from(@unseen)
  false
}

// Puts `head` after `last`, and passes each node that's displaced back along the search's path.
fn Matching.join(edit self, last: Size, head: Size) {
  @heads[head / 64] &= ~bit(head)
  var from = last, to = head
  loop {
    @previous[to] = from
    to = replace(edit @next[from], to) else return
    from = @reached_from[to]
  }
}
