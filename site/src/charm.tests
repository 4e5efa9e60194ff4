import test_tabs { css, wait }
import ./playing { hold_for, is_growing, length_shown, open_game }

with test_tabs

test "each tap adds a millimeter, and the gauges follow the cube" {
  tab = open_game()
  expect tab.texts(css(".gauges dd")) == ["10.0 cm", "100 g", "10 whole, 0 broken"]
  for _ in 0..20 {
    tab.press("space")
    wait(200ms)
  }

  expect tab.texts(css(".gauges dd")) == ["12.0 cm", "173 g", "10 whole, 0 broken"]
  expect tab.texts(css(".cube-law p")) == ["1.20× as long", "1.73× as heavy"]
}

test "he grows while a key is held, and stops when it's let go" {
  key = each("space", "enter")
  tab = open_game()
  tab.focus("Hold to grow")
  tab.key_down(key)
  expect is_growing(tab)
  tab.key_up(key)
  expect not is_growing(tab)
}

test "a press that slides off the button still ends when it's let go" {
  tab = open_game()
  tab.hover("Hold to grow")
  tab.pointer_down()
  tab.point_at(css("#scene"), 640.0, 400.0)
  expect is_growing(tab)
  tab.pointer_up()
  expect not is_growing(tab)
}

test "the charm lasts until the last finger lifts, or the touch is interrupted" {
  tab = open_game()
  tab.finger_down(css("#scene"), 600.0, 400.0)
  tab.finger_down(css("#scene"), 700.0, 400.0, finger: 2)
  tab.finger_up()
  expect is_growing(tab)
  tab.cancel_touch()
  expect not is_growing(tab)
}

test "leaving the tab lets go of the charm" {
  tab = open_game()
  tab.key_down("space")
  tab.hide()
  tab.show()
  expect not is_growing(tab)
}

test "a right click casts nothing" {
  tab = open_game()
  tab.right_click("Hold to grow")
  wait(300ms)
  expect tab.is_visible("10.0 cm")
}

test "a page that stalls under the charm doesn't grow him for all the time that was lost" {
  tab = open_game()
  tab.set_frame_rate(1)
  tab.key_down("space")
  wait(2s)
  tab.key_up("space")

  // Two smooth seconds would make him 16.8 cm.
  expect length_shown(tab).starts_with("10.") and length_shown(tab) != "10.0 cm"
}

test "a tap adds one millimeter after a pause that interrupted a hold" {
  tab = open_game()
  tab.key_down("space")
  wait(1s)
  tab.press("p")
  tab.key_up("space")
  expect length_shown(tab) == "12.8 cm"
  hold_for(tab, 200ms)
  expect not is_growing(tab) and length_shown(tab) == "12.9 cm"
}

test "two taps within one slow frame add two millimeters" {
  tab = open_game()
  tab.press("space")
  tab.press("space")
  expect not is_growing(tab) and length_shown(tab) == "10.2 cm"
}

test "a finger that joins a hold doesn't change how fast he grows" {
  tab = open_game()
  tab.key_down("space")
  wait(500ms)
  tab.finger_down(css("#scene"), 600.0, 400.0)
  wait(500ms)
  expect length_shown(tab) == "12.8 cm"
}
