// What the picture shows on a desktop, at a few of its pixels.
import test_tabs { BrowserTab, TestColor, css, wait }
import ./lessons/first_term { weak_spot }
import ./pixels { color_at, is_orange }
import ./playing {
  await_verdict, choose, grow_by, hold_for, length_shown, open_game, set_off_avalanche,
}

with test_tabs

// Whether a short line across this point is opaque, and has both light and dark in it.
fn has_writing_at(tab: BrowserTab, x: F64, y: F64) -> Bool {
  colors = List.filled_by(16, step => color_at(tab, x - 15.0 + 2.0 * F64(step), y))
  greens = colors.map(color => color.g).sorted()
  colors.all(color => color.a > 190) and greens[15] - greens[0] > 50
}

test "the tank is drawn at the foot of the cupboard" {
  water = color_at(open_game(), 367.0, 1010.0)
  expect water.b > water.r + 60
}

test "the newt is drawn where he has walked to" {
  tab = open_game()
  expect is_orange(color_at(tab, 110.0, -16.0)) and not is_orange(color_at(tab, 380.0, -16.0))
  wait(2s)
  expect is_orange(color_at(tab, 380.0, -16.0)) and not is_orange(color_at(tab, 110.0, -16.0))
}

test "the newt is drawn as long as the gauge says" {
  tab = open_game()
  set_off_avalanche(tab)
  wait(200ms)
  tab.press("p")
  expect length_shown(tab) == "18.8 cm"

  // This measures him in centimeters along a line that only the curled tip of his tail is above.
  var centimeters = 0
  for x in 490..800 by 10 {
    if color_at(tab, F64(x), -25.0).a == 255 { centimeters += 1 }
  }

  expect 17 <= centimeters <= 19
}

test "a board's label is filled by the share of its strength that's in use" {
  tab = open_game()
  choose(tab, "Avalanche")
  wait(200ms)

  // The label is centered at 340 and says "400 of 600 g", so the fill passes its middle.
  expect color_at(tab, 350.0, 20.0) == TestColor { r: 0xff, g: 0x8a, b: 0x5c, a: 255 }
  expect color_at(tab, 385.0, 20.0) == TestColor { r: 0xff, g: 0xd7, b: 0x6e, a: 255 }
}

test "a pair's label is drawn below that of the board that he has shoved it onto" {
  set_time_limit(120s)
  tab = open_game(address: "/?quiz=197")
  tab.press("r")
  grow_by(tab, 92, 2600ms)
  wait(25s)
  expect tab.texts(css(".stage li"))[3..5] == ["Board: 700 of 1,420 g", "Pair of jars: fits 19 cm"]

  // These are at the foot of each label, where the two would overlap.
  expect color_at(tab, 740.0, 844.0) == TestColor { r: 0xff, g: 0xd7, b: 0x6e, a: 255 }
  expect color_at(tab, 740.0, 882.0) == TestColor { r: 0xf3, g: 0xa5, b: 0x9c, a: 255 }
}

// The claims in draw/ say what each figure is, but not that it can be seen. Each of these places is
// one flat color, apart from what's written there.
test "the figures can be seen on a board, each kind of thing, a label and his tag" {
  set_time_limit(120s)
  tab = open_game()
  choose(tab, "Avalanche")
  tab.press("p")
  expect has_writing_at(tab, 100.0, 18.0)                                         // An oak board
  expect has_writing_at(tab, 740.0, 176.0)                                        // A jar
  expect has_writing_at(tab, 255.0, 179.0)                                        // A book
  expect has_writing_at(tab, 340.0, 375.0)                                        // An iron
  expect has_writing_at(tab, 340.0, 633.0)                                        // A label
  expect has_writing_at(tab, 480.0, -63.0) and has_writing_at(tab, 570.0, -63.0)  // His tag
  expect not has_writing_at(tab, 560.0, 18.0)                                     // Bare oak

  choose(tab, "Soft Landing")
  expect has_writing_at(tab, 225.0, -18.0)  // A cushion
  expect has_writing_at(tab, 175.0, 217.0)  // A blue board
}

test "every jar that's counted is drawn, and so are both of a pair" {
  set_time_limit(120s)
  tab = open_game()
  for jar in weak_spot().start.things { expect has_writing_at(tab, jar.body.x, jar.body.y - 24.0) }
  choose(tab, "Between the Jars")
  expect has_writing_at(tab, 327.0, 188.0) and has_writing_at(tab, 377.0, 172.0)
}

test "what falls into the tank is drawn on its bottom" {
  set_time_limit(120s)
  tab = open_game()
  choose(tab, "Avalanche")
  expect not has_writing_at(tab, 340.0, 1089.0)
  set_off_avalanche(tab)
  _ = await_verdict(tab)
  expect has_writing_at(tab, 340.0, 1089.0)
}

test "a whole jar is drawn standing, and a broken one as a puddle" {
  set_time_limit(120s)
  tab = open_game()
  choose(tab, "Tread Lightly")
  hold_for(tab, 3s)
  expect color_at(tab, 370.0, 140.0).a > 170
  _ = await_verdict(tab)
  expect color_at(tab, 385.0, 340.0).a == 0 and color_at(tab, 412.0, 395.0).a > 170
}

test "the wand is lit only while the charm is held" {
  tab = open_game()
  expect color_at(tab, -70.0, 900.0).a == 0
  tab.key_down("space")
  wait(300ms)
  expect color_at(tab, -70.0, 900.0).a > 100
  tab.key_up("space")
  wait(300ms)
  expect color_at(tab, -70.0, 900.0).a == 0
}

test "a board is drawn until it breaks" {
  tab = open_game()
  expect color_at(tab, 480.0, -3.0) == TestColor { r: 0xf6, g: 0xe0, b: 0xae, a: 255 }
  hold_for(tab, 2s)
  wait(1500ms)
  expect color_at(tab, 480.0, -3.0).a == 0
}
