import ./geometry { point }

test "the squares find the same neighbors as trying every pair" (places: List<(u8, u8)>) {
  sparks = places.map(((x, y)) => Spark { place: point(F64(x), F64(y)) / 3.0 + 200.0 })
  var expected = List<(Int, Int)>()
  for first in 0..sparks.size {
    for second in first + 1..sparks.size {
      if (sparks[first].place - sparks[second].place).length_squared() < reach * reach {
        expected.push((first, second))
      }
    }
  }

  expect neighbors(sparks).map(pair => (pair.first, pair.second)).sorted() == expected
}

test "the largest pool is the same as spreading out from each spark finds" (
  places: List<(u8, u8)>,
) {
  sparks = places.map(((x, y)) => Spark { place: point(F64(x), F64(y)) / 2.0 + 200.0 })
  pools = List.filled_by(sparks.size, start => {
    var pool: List<Int> = [start], next = 0
    while next < pool.size {
      for other, spark in sparks {
        is_near = (spark.place - sparks[pool[next]].place).length_squared() < reach * reach
        if is_near and not pool.has(other) { pool.push(other) }
      }

      next += 1
    }

    pool.sorted()
  })

  found = largest_pool(sparks.size, neighbors(sparks))
  expect (sparks.is_empty() or pools.has(found)) and pools.all(pool => pool.size <= found.size)
}
