import test_tabs { css, role, wait }
import ./helpers { color, hue, open_street }

with test_tabs

test "the bear's outline is lit against a dark street" {
  tab = open_street()
  expect tab.name_of(role(:heading)) == "A Little to the Left"
  expect color(tab, 318, 168).r > 240
  expect hue(tab, 320, 590) == :dark and hue(tab, 60, 700) == :dark
}

test "the picture is fitted again when the window changes" {
  tab = open_street()
  tab.resize(320, 688)
  wait(300ms)
  expect tab.color_at(css("canvas"), 159, 140).r > 240
  expect not tab.overflows_horizontally(css("html"))
}

test "the itch starts as a pink pool in the middle of the back" {
  tab = open_street()
  expect hue(tab, 322, 450) == :pink and hue(tab, 290, 470) == :pink
  expect hue(tab, 210, 450) == :dark and hue(tab, 430, 450) == :dark
}
