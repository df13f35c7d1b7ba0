import ./geometry { point }

const here = point(10, 20)
const there = point(40, 20)

test "a tap between two frames still counts, once" {
  var hand = Hand()
  hand.press(here)
  hand.lift()
  hand.move_to(there)
  expect hand.take_stroke() == Stroke { tool: :claw, from: here, to: here }
  expect hand.take_stroke() is none
}

test "each frame's stroke begins where the last one ended" {
  var hand = Hand()
  hand.press(here)
  hand.move_to(there)
  expect hand.take_stroke() == Stroke { tool: :claw, from: here, to: there }
  expect hand.take_stroke() == Stroke { tool: :claw, from: there, to: there }
}

test "a stroke is cut into short pieces" {
  pieces = Stroke { tool: :claw, from: here, to: there }.pieces()
  expect pieces.map(piece => (piece.from.x, piece.to.x))
    == [(10.0, 20.0), (20.0, 30.0), (30.0, 40.0)]
}
