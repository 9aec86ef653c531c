// The positions of a list, from which any can be dropped. Each knows its neighbors among those that
// are left, however many have gone from between them.

// A link that leads off either end is -1 or the size.
pub type Chain { pub readonly is_left: List<Bool>, before: List<Int>, after: List<Int> }
  claim @before.size == @is_left.size and @after.size == @is_left.size
  claim every at in 0..@is_left.size {
    if @is_left[at] {
      are_linked(@is_left, @before[at], at) and are_linked(@is_left, at, @after[at])
    }
  }

spec fn are_linked(is_left: [Bool], a: Int, b: Int) -> Bool {
  -1 <= a < b <= is_left.size
    and (a == -1 or is_left[a])
    and (b == is_left.size or is_left[b])
    and every between in a + 1..b { not is_left[between] }
}

pub fn Chain.new(size: Size) -> Chain {
  claim result.is_left.size == size and every at in 0..size { result.is_left[at] }

  Chain {
    is_left: List.filled(size, true),
    before: List.filled_by(size, at => at - 1),
    after: List.filled_by(size, at => at + 1),
  }
}

pub fn Chain.has(self, at: Int) -> Bool { 0 <= at < @is_left.size and @is_left[at] }

// How many of the positions before `at` are left.
pub spec fn rank(is_left: [Bool], at: Int) -> Int {
  claim 0 <= result <= max(at, 0)

  if at < 1 or at > is_left.size { return 0 }
  rank(is_left, at - 1) + if is_left[at - 1] { 1 } else { 0 }
}

// Links lead to the next ranks down and up, and off an end only from the first or the last.
proof fn links_follow_ranks(chain: Chain, at: Int) {
  claim if chain.has(at) {
    (before, after) = (chain.before[at], chain.after[at])
    (place, count) = (rank(chain.is_left, at), rank(chain.is_left, chain.is_left.size))
    place < count
      and chain.has(before) == (place > 0)
      and chain.has(after) == (place < count - 1)
      and (place == 0 or rank(chain.is_left, before) == place - 1)
      and rank(chain.is_left, after) == place + 1
  }
}

// Returns the positions on each side of `at`, or the two nearest if it's the first or the last.
// Returns none if it has been dropped, or if fewer than three are left.
pub fn Chain.neighbors(self, at: Int) -> (Int, Int)? {
  claim (result is not none) == (@has(at) and rank(@is_left, @is_left.size) >= 3)
  claim if result is some((a, b)) {
    place = rank(@is_left, at)
    @has(a)
      and @has(b)
      and if place == 0 {
        rank(@is_left, a) == 1 and rank(@is_left, b) == 2
      } else if place == rank(@is_left, @is_left.size) - 1 {
        rank(@is_left, a) == place - 2 and rank(@is_left, b) == place - 1
      } else {
        rank(@is_left, a) == place - 1 and rank(@is_left, b) == place + 1
      }
  }

  if not @has(at) { return none }
  (a, b) = (@before[at], @after[at])
  proof links_follow_ranks(self, at)
  if @has(a) and @has(b) { return (a, b) }
  if @has(b) and @has(@after[b]) { return (b, @after[b]) }
  if @has(a) and @has(@before[a]) { return (@before[a], a) }
  none
}

// Returns the positions whose neighbors may have changed, which are the two on each side.
fn Chain.drop(edit self, at: Int) -> List<Int> {
  proved require @has(at)
  claim @is_left.size == old @is_left.size
  claim every other in 0..@is_left.size {
    @is_left[other] == (other != at and (old @is_left)[other])
  }

  claim every other in 0..@is_left.size {
    other == at or result.has(other) or @neighbors(other) == (old self).neighbors(other)
  }

  (a, b) = (@before[at], @after[at])
  var nearby = List<Int>()
  if a >= 0 {
    @after[a] = b
    nearby.extend([a, @before[a]])
  }

  if b < @is_left.size {
    @before[b] = a
    nearby.extend([b, @after[b]])
  }

  @is_left[at] = false
  nearby
}

// Drops each of `positions` that's left, and returns those whose neighbors may have changed.
pub fn Chain.drop_all(edit self, positions: [Int]) -> List<Int> {
  claim @is_left.size == old @is_left.size
  claim every at in 0..@is_left.size {
    @is_left[at] == ((old @is_left)[at] and not positions.has(at))
  }

  claim every at in 0..@is_left.size {
    not @is_left[at] or result.has(at) or @neighbors(at) == (old self).neighbors(at)
  }

  var nearby = List<Int>()
  for position in positions {
    if @has(position) { nearby.append(@drop(position)) }
  }

  nearby
}
