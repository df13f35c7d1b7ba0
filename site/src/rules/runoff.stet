// Whatever has left the bear. One drop swells on the toe while the one before it falls.

pub data Drop { sparks: Int = 0, has_rain: Bool = false } where sparks >= 0

pub type Runoff {
  pub readonly hanging: Drop = Drop {},
  pub readonly falling: Drop = Drop {},
  pub readonly puddle: Int = 0,
}
  claim @puddle >= 0

pub fn Drop.is_empty(self) -> Bool { @sparks == 0 and not @has_rain }

pub fn Runoff.new() -> Runoff { Runoff {} }

pub fn Runoff.sparks(self) -> Int { @hanging.sparks + @falling.sparks + @puddle }

// No spark has gone back up, from the puddle to the air or from the air to the toe or the bear.
pub spec fn Runoff.follows(self, earlier: Runoff) -> Bool {
  @puddle >= earlier.puddle and @let_go() >= earlier.let_go() and @total() >= earlier.total()
}

// All that was falling has landed, and all that was hanging has let go.
pub spec fn Runoff.has_dripped_since(self, earlier: Runoff) -> Bool {
  @puddle >= earlier.let_go() and @let_go() >= earlier.total()
}

spec fn Runoff.let_go(self) -> Int { @falling.sparks + @puddle }
pub spec fn Runoff.total(self) -> Int { @hanging.sparks + @let_go() }

pub fn Runoff.gather(edit self, drop: Drop) {
  claim @sparks() == old @sparks() + drop.sparks

  @hanging = Drop {
    sparks: @hanging.sparks + drop.sparks,
    has_rain: @hanging.has_rain or drop.has_rain,
  }
}

// The falling drop lands, and the hanging one lets go.
pub fn Runoff.drip(edit self) {
  claim @sparks() == old @sparks()

  // Nothing is left on the way, so after two drips it's all in the puddle.
  claim @puddle == old @puddle + old @falling.sparks and @hanging.sparks == 0

  @puddle += @falling.sparks
  @falling = @hanging
  @hanging = Drop {}
}
