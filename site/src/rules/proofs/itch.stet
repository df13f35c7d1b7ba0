// The lemmas that itch.stet's claims need.
part of itch

proof fn rinsing_spares_the_rest(sparks: [Spark], balm: Balm, moves: u16) {
  require every spark in sparks { bear.holds(spark.place) }

  spec kept = sparks.filter(spark => balm.holds(spark.place) or not bear.is_at_toe(spark.place))
  claim identical(off_the_toe(kept), off_the_toe(sparks))
  claim count_beyond(kept, moves) == count_beyond(sparks, moves)

  if sparks.size > 0 {
    rinsing_spares_the_rest(sparks[..sparks.size - 1], balm, moves)
  }
}

proof fn none_leaps_to_the_toe(before: [Spark], after: [Spark], moves: u16) {
  require before.size == after.size
  require every i, spark in before {
    bear.holds(spark.place) and is_a_short_move(spark.place, after[i].place)
  }

  claim count_beyond(after, moves) >= count_beyond(before, Int(moves) + 1)

  last = before.size - 1
  if last >= 0 {
    a_move_is_one_nearer(before[last].place, after[last].place, moves)
    none_leaps_to_the_toe(before[..last], after[..last], moves)
  }
}

proof fn a_move_is_one_nearer(from: Point, to: Point, moves: u16) {
  require bear.holds(from), is_a_short_move(from, to)
  claim if is_beyond(from, Int(moves) + 1) { is_beyond(to, moves) }
}
