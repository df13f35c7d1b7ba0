// How the bear feels about it all, and what it has to say.
import ./geometry { Point }
import ./hand { Stroke }
import ./itch { Itch, capacity }
import ./world { World }

pub type Mood = itchy | hopeful | frantic | dismayed | soothed | draining | relieved

pub data Reaction { mood: Mood, remark: Text }

pub const greeting = says(:itchy, "I have this itch. Would you mind?")

fn says(mood: Mood, remark: Str) -> Reaction { Reaction { mood, remark } }

// The most pressing thing comes first.
pub fn react(world: World, stroke: Stroke?) -> Reaction {
  World { itch, balm, .. } = world
  left = itch.sparks.size
  is_pouring = stroke is some(Stroke { tool: :jar, .. })
  is_dripping = itch.runoff.sparks() > itch.runoff.puddle
  held = itch.sparks.count(spark => balm.holds(spark.place))

  if world.warmth.is_frantic() {
    if world.rain.is_let_in() { return says(:frantic, "So hot! The rain's all steam!") }
    return says(:frantic, if left == 0 { "Easy! It's gone!" } else { "Now it's everywhere!" })
  }

  if left == 0 and world.rain.has_dead_end() {
    return says(:relieved, "Ahhh. That's a dead end, though.")
  }

  if left == 0 { return says(:relieved, "Ahhh. That's the spot.") }
  if is_pouring and left == capacity { return says(:dismayed, "I can't hold any more!") }
  if is_pouring { return says(:dismayed, "Oh, why would you?") }
  if balm.is_melting() { return says(:dismayed, "Too warm! The balm's melting.") }
  if itch.claw is some(claw) { return says(:hopeful, directions(itch.center() - claw)) }
  if is_dripping { return says(:draining, "Ohh, there it goes.") }
  if world.rain.has_dead_end() { return says(:dismayed, "That's a dead end. I'm all soggy.") }
  if held * 2 > left { return says(:soothed, "Ooh, minty. That's holding it.") }
  says(:itchy, hint(world))
}

// The claw is never on the itch, so there's always somewhere else to try.
fn directions(to_itch: Point) -> Str {
  if to_itch.y.abs() > 1.5 * to_itch.x.abs() + 20.0 {
    if to_itch.y < 0.0 { "Up a bit…" } else { "Lower, lower…" }
  } else {
    if to_itch.x < 10.0 { "A little to the left…" } else { "A little to the right…" }
  }
}

fn hint(world: World) -> Text {
  if world.itch.sparks.size < 40 { return "There's just a speck left." }
  if world.rain.only_splashes() { return "It just splashes off the balm." }
  if world.rain.is_let_in() { return "Lead it to the water. Slowly, now." }
  if world.warmth.marks.is_empty() { greeting.remark } else { "Still there. Some rain might help." }
}

// What the picture shows, for someone who can't see it.
pub fn describe(itch: Itch) -> Text {
  if itch.sparks.is_empty() { return "All of the itch has run off into the puddle." }
  Point { x, y } = itch.center()
  height = if y < 380.0 { "high" } else if y < 560.0 { "halfway up" } else { "low" }
  side = if x < 270.0 {
    "on the left"
  } else if x < 370.0 {
    "in the middle"
  } else {
    "on the right"
  }

  place = if itch.spread() > 140.0 { "all over it" } else { "{height}, {side}" }
  puddle = if itch.runoff.puddle == 0 { "" } else { " Some glows in the puddle." }
  "The itch is {place}.{puddle}"
}
