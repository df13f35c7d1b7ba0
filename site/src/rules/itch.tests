import ./geometry { distance, heading }

fn itch_at(places: [Point]) -> Itch {
  var itch = Itch()
  for place in places { itch.pour(Spark { place }) }
  itch
}

test "itch can't be poured outside the bear, or past what it has room for" {
  expect itch_at([point(20, 20), bear.middle_of_back]).poured == 1
  expect itch_at(List.filled(900, bear.middle_of_back)).poured == 800
}

test "a spark under the claw slips to its rim, and one beyond it stays" {
  var itch = itch_at([point(310, 450), point(300, 483)])
  itch.dodge(point(300, 450))
  expect itch.sparks.map(spark => spark.place) == [point(332.5, 450), point(300, 483)]
}

test "a spark that's cornered anywhere along the outline gets out, and doesn't go far" {
  for edge in bear.outline {
    for turn in 0..12 {
      place = edge + heading(F64(turn) * 0.52) * 8.0
      if not bear.holds(place) { continue }
      for claw in [place, edge, edge.mix(place, 3.0)] {
        escape = way_out(place, claw)
        expect distance(escape, claw) >= 32.0 and distance(escape, place) < 2.0 * 32.0 + 4.0
      }
    }
  }
}

test "a spark drifts, but not into the claw or out of the bear" {
  var itch = itch_at([point(300, 400), point(300, 500), point(300, 600)])
  itch.dodge(point(350, 500))
  itch.drift([point(20, 0), point(80, 0), point(440, 0)], 0.5, Balm())
  expect itch.sparks.map(spark => spark.place.x) == [310.0, 300.0, 300.0]
}

test "a spark can't be made to leap across the bear" {
  var itch = itch_at([bear.middle_of_back])
  itch.drift([(point(498, 795) - bear.middle_of_back) / 0.02], 0.02, Balm())
  expect itch.sparks[0].place == bear.middle_of_back
}

test "rain washes off the toe's sparks, but not the rest of the foot's" {
  var itch = itch_at([point(484, 796), point(498, 795), point(500, 790)])
  itch.rinse_toe(Balm())
  expect itch.sparks.map(spark => spark.place) == [point(484, 796), point(500, 790)]
}

test "a spark at the toe hangs, falls and lands in the puddle" {
  var itch = itch_at([point(498, 795), bear.middle_of_back])
  itch.rinse_toe(Balm())
  expect itch.sparks.size == 1 and itch.runoff.hanging.sparks == 1
  itch.drip()
  expect itch.runoff.falling.sparks == 1 and itch.runoff.puddle == 0
  itch.drip()
  expect itch.runoff.falling.is_empty() and itch.runoff.puddle == 1
}

test "a claw can't flick a spark from the arm, across the air, onto the flank" {
  var itch = itch_at([point(503, 500)])
  itch.dodge(point(504, 500))
  expect itch.sparks[0].place.x > 480.0
}

fn is_over_fur(from: Point, to: Point) -> Bool {
  List.filled_by(33, i => from.mix(to, F64(i) / 32.0)).all(place => bear.depth.at(place) > 0.0)
}

test "wherever a claw lands on a spark, it slips a short way, and over fur" {
  set_time_limit(3m)
  for x in 70..570 by 5 {
    for y in 145..860 by 5 {
      place = point(F64(x), F64(y))
      if not bear.holds(place) or bear.depth.at(place) > 40.0 { continue }
      for index in 0..20 {
        escape = way_out(place, place + sunflower_seed(index, 13.7))
        expect is_over_fur(place, escape) and distance(escape, place) < 2.0 * 32.0 + 4.0
      }
    }
  }
}
