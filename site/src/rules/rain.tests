import ./geometry { point }

fn Rain.run_for(edit self, seconds: Int) {
  no_balm = Balm()
  for _ in 0..seconds * 50 { @trickle(0.02, no_balm) }
}

test "rain trickles down below a parted seam, and drains away once it's shut" {
  left_flank = point(196, 480)
  var rain = Rain()
  rain.toggle(:left)
  rain.run_for(2)
  expect rain.current_at(left_flank).grip == 1.0 and not rain.reaches_toe()
  expect rain.current_at(point(450, 480)).grip == 0.0
  rain.run_for(3)
  rain.shut_out()
  rain.run_for(2)
  expect rain.current_at(left_flank).grip == 0.0 and rain.reaches_toe()
  rain.run_for(3)
  expect not rain.reaches_toe()
}
