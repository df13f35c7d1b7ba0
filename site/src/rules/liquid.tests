import ./geometry { distance, point }

test "the squares find the same neighbors as trying every pair" (places: List<(u8, u8)>) {
  sparks = places.map(((x, y)) => Spark { place: point(F64(x), F64(y)) / 3.0 + 200.0 })
  var expected = List<(Int, Int)>()
  for first in 0..sparks.size {
    for second in first + 1..sparks.size {
      if (sparks[first].place - sparks[second].place).length_squared() < reach * reach {
        expected.push((first, second))
      }
    }
  }

  expect neighbors(sparks).map(pair => (pair.first, pair.second)).sorted() == expected
}
