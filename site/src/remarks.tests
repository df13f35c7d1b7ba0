// What the bear says, and what the picture says of itself.
import test_tabs { BrowserTab, css, role, wait }
import ./helpers { drag, open_street, scrub, tap }

with test_tabs

fn says(tab: BrowserTab, remark: Str) -> Bool { tab.texts(role(:status)) == [remark] }

test "a bank drains all the itch, and then the bear remarks on a scrubbing and on a speck" {
  set_time_limit(5m)
  tab = open_street()
  tab.click("Balm")
  drag(tab, (430.0, 320.0), (370.0, 335.0), tenths: 5)
  tap(tab, 320, 127)
  wait(30s)
  expect says(tab, "Ahhh. That's the spot.")
  expect tab.name_of(css("canvas")).ends_with("All of the itch has run off into the puddle.")

  tab.click("Rain")
  tab.click("Claw")
  scrub(tab, (230.0, 420.0), (410.0, 500.0), tenths: 40)
  expect says(tab, "Easy! It's gone!")

  wait(20s)
  tab.click("More itch")
  tap(tab, 322, 450)
  wait(3s)
  expect says(tab, "There's just a speck left.")
}

test "a remark stays long enough to be read, however brief its cause" {
  set_time_limit(3m)
  tab = open_street()
  tab.click("More itch")
  wait(2s)
  tap(tab, 322, 640)
  wait(400ms)
  expect says(tab, "Oh, why would you?")
  wait(1s)
  expect says(tab, "I have this itch. Would you mind?")
}

test "the picture's description follows the itch up the back" {
  set_time_limit(3m)
  tab = open_street()
  drag(tab, (322.0, 450.0), (322.0, 230.0), tenths: 30)
  wait(15s)
  expect tab.name_of(css("canvas")).ends_with("The itch is high, in the middle.")
}
