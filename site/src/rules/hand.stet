// Turns presses and moves, which come at any time, into one stroke for each frame.
import ./geometry { Point, distance }
import ./seams { Seam, seam_at }

pub type Tool = claw | balm | jar

pub data Stroke { tool: Tool, from: Point, to: Point }

pub fn Stroke.length(self) -> F64 { distance(@from, @to) }

// One of `count` equal parts.
pub fn Stroke.part(self, index: Int, count: Int) -> Stroke {
  from = @from.mix(@to, F64(index) / F64(count))
  to = if index + 1 == count { @to } else { @from.mix(@to, F64(index + 1) / F64(count)) }
  Stroke { tool: @tool, from, to }
}

// Parts so short that even the quickest swipe can't jump over anything.
pub fn Stroke.pieces(self) -> List<Stroke> {
  count = (@length() / 10.0).ceil().to_int_clamped(1, 1000)
  List.filled_by(count, index => @part(index, count))
}

pub type Hand {
  pub readonly tool: Tool = :claw,
  pub readonly place: Point? = none,
  pub readonly is_down: Bool = false,
  // What it has done since the last frame.
  stroke: Stroke? = none,
}
  // While it's pressed, the tool that it holds is at work, just where it is.
  claim if @is_down {
    @stroke is some(stroke) and stroke.tool == @tool and identical(@place, some(stroke.to))
  }
  // No stroke is lost. One that's over stays as it is, until it's taken to be played.
  claim every pub method except [take_stroke] {
    if old @has_stroke_waiting() { identical(@stroke, old @stroke) }
  }

pub fn Hand.new() -> Hand { Hand {} }

// The seam of the awning that it's hovering over.
pub fn Hand.seam(self) -> Seam? {
  if @is_down { none } else { seam_at(try @place) }
}

// It has been lifted, but no frame has played the end of its stroke yet.
pub fn Hand.has_stroke_waiting(self) -> Bool { not @is_down and @stroke is not none }

// A stroke that's under way carries on with the new tool.
pub fn Hand.pick_up(edit self, tool: Tool) {
  @tool = tool
  if @is_down and edit @stroke is some(stroke) { stroke.tool = tool }
}

pub fn Hand.press(edit self, place: Point) {
  require not @has_stroke_waiting()

  @place = place
  @is_down = true
  @stroke = Stroke { tool: @tool, from: place, to: place }
}

pub fn Hand.move_to(edit self, place: Point) {
  @place = place
  if @is_down and edit @stroke is some(stroke) { stroke.to = place }
}

pub fn Hand.lift(edit self) { @is_down = false }

pub fn Hand.leave(edit self) {
  @lift()
  @place = none
}

pub fn Hand.take_stroke(edit self) -> Stroke? {
  claim if @is_down {
    result is some(taken) and taken.tool == @tool and identical(@place, some(taken.to))
  }

  stroke = try @stroke.take()
  if @is_down { @stroke = Stroke { ..stroke, from: stroke.to } }
  stroke
}
