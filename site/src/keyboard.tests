import test_tabs { css, role, wait }
import ./helpers { hue, open_street }

with test_tabs

test "the arrows and Space smear balm, even just after a button was clicked" {
  set_time_limit(3m)
  tab = open_street()
  tab.click("Claw")
  tab.press("b")
  tab.key_down("down")
  tab.key_down("space")
  wait(1s)
  tab.key_up("space")
  wait(1s)
  tab.key_up("down")
  expect tab.texts(css(".tools [aria-pressed=true]")) == ["Balm"]
  expect hue(tab, 240, 600) == :green and hue(tab, 215, 720) == :dark
}

test "holding Space on a ring parts the awning just once" {
  set_time_limit(3m)
  tab = open_street()
  tab.key_down("shift")
  tab.key_down("up")
  wait(1s)
  tab.key_up("up")
  tab.key_down("space")
  tab.key_repeat("space")
  expect tab.attribute("Rain", "aria-pressed") == "true"
}

test "opening the help in the middle of a stroke ends it" {
  set_time_limit(3m)
  tab = open_street()
  tab.press("b")
  tab.key_down("down")
  tab.key_down("space")
  tab.press("?")
  expect tab.is_visible(role(:dialog))
  wait(1s)
  tab.click("Back to the bear")
  expect not tab.is_visible(role(:dialog)) and hue(tab, 240, 600) == :dark
}

test "each shortcut does what the help says" {
  set_time_limit(3m)
  tab = open_street()
  tab.press("m")
  tab.press("r")
  expect tab.texts(css(".tools [aria-pressed=true]")) == ["More itch", "Rain"]
  tab.press("c")
  tab.press("r")
  expect tab.texts(css(".tools [aria-pressed=true]")) == ["Claw"]
}

test "holding R lets the rain in once, however often the key repeats" {
  set_time_limit(3m)
  tab = open_street()
  tab.key_down("r")
  expect tab.attribute("Rain", "aria-pressed") == "true"
  for _ in 0..5 {
    tab.key_repeat("r")
    expect tab.attribute("Rain", "aria-pressed") == "true"
  }
}

test "Space presses on a page that has just loaded" {
  set_time_limit(3m)
  tab = open_street()
  tab.press("b")
  tab.press("space")
  wait(300ms)
  expect hue(tab, 215, 440) == :green
}

test "Space and an arrow make a stroke in either order, wherever the focus was" {
  set_time_limit(5m)
  focused = each("", "Rain", "stage")
  keys = each(["space", "down"], ["down", "space"])
  tab = open_street()
  tab.press("b")
  if focused == "Rain" { tab.focus("Rain") }
  if focused == "stage" { tab.focus(css("canvas")) }
  for key in keys { tab.key_down(key) }
  wait(1s)
  tab.key_up("space")
  wait(1s)
  expect hue(tab, 240, 600) == :green and hue(tab, 215, 720) == :dark
  expect tab.attribute("Rain", "aria-pressed") == "false"
}

test "Space by itself works a button, and starts no stroke" {
  set_time_limit(3m)
  tab = open_street()
  tab.press_in("Balm", "space")
  tab.key_down("down")
  wait(2s)
  expect tab.texts(css(".tools [aria-pressed=true]")) == ["Balm"] and hue(tab, 240, 600) == :dark
}
