// The positions of a list, from which any can be dropped. Each knows its neighbors among those that
// are kept, however many have gone from between them.

// A link that leads off either end is -1 or the size.
pub type Chain { pub readonly is_kept: List<Bool>, before: List<Int>, after: List<Int> }
  claim @before.size == @is_kept.size and @after.size == @is_kept.size
  claim every at in 0..@is_kept.size {
    if @is_kept[at] {
      are_linked(@is_kept, @before[at], at) and are_linked(@is_kept, at, @after[at])
    }
  }

spec fn are_linked(is_kept: [Bool], a: Int, b: Int) -> Bool {
  -1 <= a < b <= is_kept.size
    and (a == -1 or is_kept[a])
    and (b == is_kept.size or is_kept[b])
    and every between in a + 1..b { not is_kept[between] }
}

pub fn Chain.new(size: Size) -> Chain {
  claim result.is_kept.size == size and every at in 0..size { result.is_kept[at] }

  Chain {
    is_kept: List.filled(size, true),
    before: List.filled_by(size, at => at - 1),
    after: List.filled_by(size, at => at + 1),
  }
}

pub fn Chain.has(self, at: Int) -> Bool { 0 <= at < @is_kept.size and @is_kept[at] }

// How many of the positions before `at` are kept.
pub spec fn rank(is_kept: [Bool], at: Int) -> Int {
  claim 0 <= result <= max(at, 0)

  if at < 1 or at > is_kept.size { return 0 }
  rank(is_kept, at - 1) + if is_kept[at - 1] { 1 } else { 0 }
}

// Links lead to the next ranks down and up, and off an end only from the first or the last.
proof fn links_follow_ranks(chain: Chain, at: Int) {
  claim if chain.has(at) {
    (before, after) = (chain.before[at], chain.after[at])
    (place, count) = (rank(chain.is_kept, at), rank(chain.is_kept, chain.is_kept.size))
    place < count
      and chain.has(before) == (place > 0)
      and chain.has(after) == (place < count - 1)
      and (place == 0 or rank(chain.is_kept, before) == place - 1)
      and rank(chain.is_kept, after) == place + 1
  }
}

// Returns the positions on each side of `at`, or the two nearest if it's the first or the last.
// Returns none if it has been dropped, or if fewer than three are kept.
pub fn Chain.neighbors(self, at: Int) -> (Int, Int)? {
  claim (result is not none) == (@has(at) and rank(@is_kept, @is_kept.size) >= 3)
  claim if result is some((a, b)) {
    place = rank(@is_kept, at)
    @has(a)
      and @has(b)
      and if place == 0 {
        rank(@is_kept, a) == 1 and rank(@is_kept, b) == 2
      } else if place == rank(@is_kept, @is_kept.size) - 1 {
        rank(@is_kept, a) == place - 2 and rank(@is_kept, b) == place - 1
      } else {
        rank(@is_kept, a) == place - 1 and rank(@is_kept, b) == place + 1
      }
  }

  if not @has(at) { return none }
  (a, b) = (@before[at], @after[at])
  proof links_follow_ranks(self, at)
  if @has(a) and @has(b) { return (a, b) }
  if @has(b) and @has(@after[b]) { return (b, @after[b]) }
  if @has(a) and @has(@before[a]) { return (@before[a], a) }
  none
}

// Returns the positions whose neighbors may have changed, which are the two on each side.
fn Chain.drop(edit self, at: Int) -> List<Int> {
  proved require @has(at)
  claim @is_kept.size == old @is_kept.size
  claim every other in 0..@is_kept.size {
    @is_kept[other] == (other != at and (old @is_kept)[other])
  }

  claim every other in 0..@is_kept.size {
    other == at or result.has(other) or @neighbors(other) == (old self).neighbors(other)
  }

  (a, b) = (@before[at], @after[at])
  var nearby = List<Int>()
  if a >= 0 {
    @after[a] = b
    nearby.extend([a, @before[a]])
  }

  if b < @is_kept.size {
    @before[b] = a
    nearby.extend([b, @after[b]])
  }

  @is_kept[at] = false
  nearby
}

// Drops each of `positions` that's kept, and returns those whose neighbors may have changed.
pub fn Chain.drop_all(edit self, positions: [Int]) -> List<Int> {
  claim @is_kept.size == old @is_kept.size
  claim every at in 0..@is_kept.size {
    @is_kept[at] == ((old @is_kept)[at] and not positions.has(at))
  }

  claim every at in 0..@is_kept.size {
    not @is_kept[at] or result.has(at) or @neighbors(at) == (old self).neighbors(at)
  }

  var nearby = List<Int>()
  for position in positions {
    if @has(position) { nearby.append(@drop(position)) }
  }

  nearby
}
