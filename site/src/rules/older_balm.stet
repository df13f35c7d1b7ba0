// How Undo works. It keeps a record of the older balm under the latest smear, and goes back to
// what's left of that. smears.stet decides when a record is made.
import ./balm { Balm, is_thickness, sticky_thickness, wipe_loose_film }
import ./field { Field }
import ./geometry { Point }
import ./itch { Spark }

part proofs/older_balm

// Balm that's thicker than this is still sticky with more beside it, in spite of any rounding.
const firm_thickness = sticky_thickness + 1e-9

// Balm only thins between dabs, so what has melted can stay on the record until a dab or an undo.
pub type OlderBalm { pub readonly thickness: Field }
  claim is_thickness(@thickness)

pub fn OlderBalm.new(balm: Balm) -> OlderBalm { OlderBalm { thickness: balm.thickness } }

// `left` is the thinner of the two, except that film which holds nothing may be gone.
spec fn is_thinner_of(left: F64, older: F64, now: F64) -> Bool {
  left == min(older, now) or (left == 0.0 and min(older, now) <= sticky_thickness)
}

pub spec fn is_left_of(left: Field, older: Field, now: Field) -> Bool {
  left.values.size == older.values.size == now.values.size
    and every corner, thickness in older.values {
      is_thinner_of(left.values[corner], thickness, now.values[corner])
    }
}

// Takes off the record whatever has melted from the balm. The smear lies on top, so it melts first.
pub fn OlderBalm.wear_down(edit self, balm: Balm) {
  require @thickness.values.size == balm.thickness.values.size
  claim is_left_of(@thickness, old @thickness, balm.thickness)
  claim if (old self).is_whole_in(balm) { identical(self, old self) }

  var has_melted = false
  for corner, now in balm.thickness.values {
    if now < @thickness.values[corner] {
      @thickness.values[corner] = now
      has_melted = true
    }
  }

  // The thaw couldn't get at a melted patch's film where the smear covered it.
  if has_melted { wipe_loose_film(edit @thickness) }
}

// None of it has melted.
spec fn OlderBalm.is_whole_in(self, balm: Balm) -> Bool {
  balm.thickness.values.size == @thickness.values.size
    and every corner, now in balm.thickness.values { now >= @thickness.values[corner] }
}

// Whether a corner is one of the four around a spark that's held.
spec fn is_holding_at(balm: Balm, corner: Int, sparks: [Spark]) -> Bool {
  any spark in sparks {
    balm.holds(spark.place) and balm.thickness.square_at(spark.place).has(corner)
  }
}

// Each corner has gone back to what's left of the older balm, unless it's holding a spark and is as
// it was.
pub spec fn OlderBalm.is_uncovered(self, balm: Balm, was: Balm, sparks: [Spark]) -> Bool {
  balm.thickness.values.size == @thickness.values.size == was.thickness.values.size
    and every corner, now in balm.thickness.values {
      is_thinner_of(now, @thickness.values[corner], was.thickness.values[corner])
        or (now == was.thickness.values[corner] and is_holding_at(was, corner, sparks))
    }
}

// Takes the smear off, except where one of the sparks would be loose without it.
pub fn OlderBalm.uncover(self, edit balm: Balm, sparks: [Spark]) {
  require @thickness.values.size == balm.thickness.values.size
  claim @is_uncovered(balm, old balm, sparks)
  claim every spark in sparks {
    if (old balm).holds(spark.place) { balm.holds(spark.place) }
  }

  claim if @is_whole_in(old balm) {
    every corner, now in balm.thickness.values {
      now == @thickness.values[corner] or is_holding_at(old balm, corner, sparks)
    }
  }

  // It starts no thaw, and stops none in the sticky balm that's left.
  claim every corner, seconds in balm.thaw.values {
    seconds == (old balm).thaw.values[corner]
      or (seconds == 0.0 and balm.thickness.values[corner] <= sticky_thickness)
  }

  var older = OlderBalm { thickness: Field { ..balm.thickness, values: @thickness.values } }
  older.wear_down(balm)
  balm.thin_to(older.keeping_hold(balm, sparks))
}

// The older balm, and the smear around each spark that the older balm doesn't hold by itself.
fn OlderBalm.keeping_hold(self, balm: Balm, sparks: [Spark]) -> Field {
  proved require @thickness.is_under(balm.thickness)
  claim every spark in sparks {
    if balm.holds(spark.place) { result.at(spark.place) > sticky_thickness }
  }

  claim @is_patched_in(result, balm, sparks)

  var left = copy @thickness
  for index, spark in sparks {
    invariant @is_patched_in(left, balm, sparks)
    invariant every done in sparks[..index] {
      if @needs_smear(balm, done.place) { left.has_square_of(balm.thickness, done.place) }
    }

    if @needs_smear(balm, spark.place) { left.copy_square(balm.thickness, spark.place) }
  }

  prove every spark in sparks {
    if balm.holds(spark.place) { left.at(spark.place) > sticky_thickness }
  } by {
    stays_held(balm, self, left, spark.place)
  }

  left
}

// Each corner of `left` is the older balm's, or is holding a spark and has all of its balm.
spec fn OlderBalm.is_patched_in(self, left: Field, balm: Balm, sparks: [Spark]) -> Bool {
  left.has_grid_of(@thickness)
    and left.has_grid_of(balm.thickness)
    and every corner, thickness in left.values {
      identical(thickness, @thickness.values[corner])
        or (identical(thickness, balm.thickness.values[corner])
          and is_holding_at(balm, corner, sparks))
    }
}

fn OlderBalm.needs_smear(self, balm: Balm, place: Point) -> Bool {
  balm.holds(place) and not (@thickness.at(place) > firm_thickness)
}
