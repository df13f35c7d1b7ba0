// What the world promises as it's played. Most of these compare it with how it `was`, so that the
// same words do for a whole frame, for its steps so far, and for each part of one step.
part of world

// These hold however long the hand has been making the stroke, which is none if it was lifted. The
// last says that not even a fever works the awning.
spec fn World.follows(self, was: World, stroke: Stroke?) -> Bool {
  @gains_only_from_jar(was, stroke)
    and @loses_only_to_rain(was)
    and @stays_cool_without_claw(was, stroke)
    and @keeps_held_sparks(was)
    and @smears_only_with_balm(was, stroke)
    and @rain.has_seams_of(was.rain)
}

spec fn World.gains_only_from_jar(self, was: World, stroke: Stroke?) -> Bool {
  @itch.poured == was.itch.poured or (is_using(stroke, :jar) and @itch.poured > was.itch.poured)
}

// Itch leaves only when the toe is rinsed, and none leaves a dry bear, which stays dry.
spec fn World.loses_only_to_rain(self, was: World) -> Bool {
  has_lost_none = @itch.runoff.total() == was.itch.runoff.total()
  (Itch.rinse_toe called or has_lost_none)
    and (if was.rain.is_dry() { @rain.is_dry() and has_lost_none })
}

// Balm lasts until there's heat, and only the claw brings any. Without it, a cool bear stays cool,
// and its balm neither thins nor starts to melt.
spec fn World.stays_cool_without_claw(self, was: World, stroke: Stroke?) -> Bool {
  if not is_using(stroke, :claw) {
    (if was.warmth.is_cool() { @warmth.is_cool() })
      and (if was.is_cool() { @is_cool() and @balm.has_all_of(was.balm) })
  }
}

spec fn World.is_cool(self) -> Bool { @warmth.is_cool() and not @balm.is_melting() }

// Whatever the hand does, a spark stays put unless its balm gives way or the claw passes over it.
spec fn World.keeps_held_sparks(self, was: World) -> Bool {
  every held in was.itch.sparks {
    if balm_kept_hold(held.place) and claw_missed(held.place) { @itch.has_spark_at(held.place) }
  }
}

// Balm still held the place after each step's melting.
spec fn balm_kept_hold(place: Point) -> Bool {
  every Balm.melt(left, _, _) returned _ { left.holds(place) }
}

// Wherever the claw was put down along its stroke, the place was outside its circle.
spec fn claw_missed(place: Point) -> Bool {
  every Itch.dodge(_, claw) returned _ { not itch.touches(claw, place) }
}

// Only balm changes what there is to undo.
spec fn World.smears_only_with_balm(self, was: World, stroke: Stroke?) -> Bool {
  is_using(stroke, :balm) or identical(@smears, was.smears)
}

// Balm gets thicker only in a press that counts as a smear, so Undo never has any unaccounted for.
spec fn thickens_only_in_smear(now: Balm, was: Balm, latest: Smears) -> Bool {
  latest.has_press_laid() or was.has_all_of(now)
}

// No itch is lost, or taken back from the puddle.
spec fn keeps_all_itch(now: Itch, was: Itch) -> Bool {
  now.poured >= was.poured and now.runoff.follows(was.runoff)
}

// Whether the toe is wet or dry, it has dripped, or got this share of the way to its next drip.
spec fn World.keeps_dripping(self, was: World, share: F64) -> Bool {
  @itch.runoff.has_dripped_since(was.itch.runoff) or @drip_phase >= was.drip_phase + share
}

// A spark gets at most one short move nearer the toe in each step. So those that were too far away
// to get there in the steps that are `done` and `left` are still in the bear, and still too far.
spec fn World.keeps_far_sparks(self, was: World, done: Int, left: Int) -> Bool {
  require done >= 0, left >= 0, done + left <= 100_000

  count_beyond(@itch.sparks, left) >= count_beyond(was.itch.sparks, done + left)
}

// The claw that the itch keeps clear of is the one in the person's hand.
spec fn World.has_claw_of(self, stroke: Stroke?) -> Bool {
  if stroke is some(Stroke { tool: :claw, to, .. }) {
    identical(@itch.claw, some(to))
  } else {
    @itch.claw is none
  }
}

spec fn is_using(stroke: Stroke?, tool: Tool) -> Bool { stroke is some(made) and made.tool == tool }
