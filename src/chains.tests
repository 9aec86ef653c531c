test "the first and last have the two nearest as neighbors, until only two are kept" {
  var chain = Chain(5)
  _ = chain.drop(1)
  expect [0, 1, 2, 3, 4][..].map(at => chain.neighbors(at))
    == [some((2, 3)), none, some((0, 3)), some((2, 4)), some((2, 3))]
  _ = chain.drop(4)
  expect chain.neighbors(3) == (0, 2)
  _ = chain.drop(0)
  expect chain.neighbors(2) is none and chain.neighbors(3) is none
}

type Position = Int where 0 <= it < 10

test "a drop gives every position whose neighbors it changes" (drops: List<Position>) {
  var chain = Chain(10)
  for at in drops {
    if not chain.has(at) { continue }
    earlier = copy chain
    nearby = chain.drop(at)
    for other in 0..10 {
      expect other == at or nearby.has(other) or chain.neighbors(other) == earlier.neighbors(other)
    }
  }
}
