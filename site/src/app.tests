import test_tabs { BrowserTab, TestColor, css, wait }
import ./lessons/first_term { weak_spot }
import ./lessons/syllabus { lessons }
import ./playing {
  await_verdict, choose, choose_quiz, color_at, grow_by, hold_for, is_orange, length_shown,
  open_game, title,
}
import ./quizzes/quiz { quiz }
import ./rules/body { Tank }

with test_tabs

// Whether a short line across this point is opaque, and has both light and dark in it.
fn has_writing_at(tab: BrowserTab, x: F64, y: F64) -> Bool {
  colors = List.filled_by(16, step => color_at(tab, x - 15.0 + 2.0 * F64(step), y))
  greens = colors.map(color => color.g).sorted()
  colors.all(color => color.a > 190) and greens[15] - greens[0] > 50
}

test "the tank is drawn at the foot of the cupboard" {
  water = color_at(open_game(), 367.0, 1010.0)
  expect water.b > water.r + 60
}

test "the newt is drawn where he has walked to" {
  tab = open_game()
  expect is_orange(color_at(tab, 110.0, -16.0)) and not is_orange(color_at(tab, 380.0, -16.0))
  wait(2s)
  expect is_orange(color_at(tab, 380.0, -16.0)) and not is_orange(color_at(tab, 110.0, -16.0))
}

test "the newt is drawn as long as the gauge says" {
  tab = open_game()
  choose(tab, "Avalanche")
  hold_for(tab, 2500ms)
  wait(200ms)
  tab.press("p")
  expect length_shown(tab) == "18.8 cm"

  // This measures him in centimeters along a line that only the curled tip of his tail is above.
  var centimeters = 0
  for x in 490..800 by 10 {
    if color_at(tab, F64(x), -25.0).a == 255 { centimeters += 1 }
  }

  expect 17 <= centimeters <= 19
}

test "a board's label is filled by the share of its strength that's in use" {
  tab = open_game()
  choose(tab, "Avalanche")
  wait(200ms)

  // The label is centered at 340 and says "400 of 600 g", so the fill passes its middle.
  expect color_at(tab, 350.0, 20.0) == TestColor { r: 0xff, g: 0x8a, b: 0x5c, a: 255 }
  expect color_at(tab, 385.0, 20.0) == TestColor { r: 0xff, g: 0xd7, b: 0x6e, a: 255 }
}

test "a pair's label is drawn below that of the board that he has shoved it onto" {
  set_time_limit(120s)
  tab = open_game(address: "/?quiz=197")
  tab.press("r")
  grow_by(tab, 92, 2600ms)
  wait(25s)
  expect tab.texts(css(".stage li"))[3..5] == ["Board: 700 of 1,420 g", "Pair of jars: fits 19 cm"]

  // These are at the foot of each label, where the two would overlap.
  expect color_at(tab, 740.0, 844.0) == TestColor { r: 0xff, g: 0xd7, b: 0x6e, a: 255 }
  expect color_at(tab, 740.0, 882.0) == TestColor { r: 0xf3, g: 0xa5, b: 0x9c, a: 255 }
}

// The claims in draw/ say what each figure is, but not that it can be seen. Each of these places is
// one flat color, apart from what's written there.
test "the figures can be seen on a board, each kind of thing, a label and his tag" {
  set_time_limit(120s)
  tab = open_game()
  choose(tab, "Avalanche")
  tab.press("p")
  expect has_writing_at(tab, 100.0, 18.0)                                         // An oak board
  expect has_writing_at(tab, 740.0, 176.0)                                        // A jar
  expect has_writing_at(tab, 255.0, 179.0)                                        // A book
  expect has_writing_at(tab, 340.0, 375.0)                                        // An iron
  expect has_writing_at(tab, 340.0, 633.0)                                        // A label
  expect has_writing_at(tab, 480.0, -63.0) and has_writing_at(tab, 570.0, -63.0)  // His tag
  expect not has_writing_at(tab, 560.0, 18.0)                                     // Bare oak

  choose(tab, "Soft Landing")
  expect has_writing_at(tab, 225.0, -18.0)  // A cushion
  expect has_writing_at(tab, 175.0, 217.0)  // A blue board
}

test "every jar that's counted is drawn, and so are both of a pair" {
  set_time_limit(120s)
  tab = open_game()
  for jar in weak_spot().start.things { expect has_writing_at(tab, jar.body.x, jar.body.y - 24.0) }
  choose(tab, "Between the Jars")
  expect has_writing_at(tab, 327.0, 188.0) and has_writing_at(tab, 377.0, 172.0)
}

test "what falls into the tank is drawn on its bottom" {
  set_time_limit(120s)
  tab = open_game()
  choose(tab, "Avalanche")
  expect not has_writing_at(tab, 340.0, 1089.0)
  hold_for(tab, 2500ms)
  _ = await_verdict(tab)
  expect has_writing_at(tab, 340.0, 1089.0)
}

test "a whole jar is drawn standing, and a broken one as a puddle" {
  set_time_limit(120s)
  tab = open_game()
  choose(tab, "Tread Lightly")
  hold_for(tab, 3s)
  expect color_at(tab, 370.0, 140.0).a > 170
  _ = await_verdict(tab)
  expect color_at(tab, 385.0, 340.0).a == 0 and color_at(tab, 412.0, 395.0).a > 170
}

test "the wand is lit only while the charm is held" {
  tab = open_game()
  expect color_at(tab, -70.0, 900.0).a == 0
  tab.key_down("space")
  wait(300ms)
  expect color_at(tab, -70.0, 900.0).a > 100
  tab.key_up("space")
  wait(300ms)
  expect color_at(tab, -70.0, 900.0).a == 0
}

test "a board is drawn until it breaks" {
  tab = open_game()
  expect color_at(tab, 480.0, -3.0) == TestColor { r: 0xf6, g: 0xe0, b: 0xae, a: 255 }
  hold_for(tab, 2s)
  wait(1500ms)
  expect color_at(tab, 480.0, -3.0).a == 0
}

test "the page says that he's stuck, until the game is restarted" {
  set_time_limit(120s)
  tab = open_game()
  choose(tab, "Twice the Length")
  hold_for(tab, 3800ms)
  wait(12s)
  expect tab.texts(css(".remark")) == ["Stuck? He can't shrink, but you can restart."]
  tab.click("Restart")
  expect tab.has_text(css(".remark"), "Hold Space")
}

test "the whole game fits a phone, either way up, and a tablet" {
  (width, height) = each((360, 740), (844, 390), (667, 375), (1024, 768))
  tab = open_game()
  tab.resize(width, height)
  expect not tab.overflows_horizontally(css("html, .desk, .blackboard, button"))
  for panel in tab.bounding_boxes(css(".desk, .blackboard, #scene")) {
    expect panel.y + panel.height <= F64(height)
  }
}

fn shows_everything(tab: BrowserTab, width: Int, height: Int) -> Bool {
  tab.bounding_boxes(css("main, .blackboard, #scene, .desk, .desk button")).all(it => {
    it.x >= 0.0
      and it.y >= 0.0
      and it.x + it.width <= F64(width)
      and it.y + it.height <= F64(height)
  })
}

// How many CSS pixels the writing on the tank's label runs for. In a font of 9 px, that's 40.
fn width_of_tank_writing(tab: BrowserTab, tank: Tank) -> Int {
  scene = tab.bounding_box(css("#scene"))
  middle = scene.width / 2.0 + (tank.middle() - 400.0) * scene.height / 1310.0
  colors = List.filled_by(70, step => {
    tab.color_at(css("#scene"), middle - 35.0 + F64(step), scene.height - 6.0)
  })

  blue = TestColor { r: 0x8f, g: 0xe6, b: 0xf5, a: 255 }
  left = colors.find(blue) else return 0
  right = colors.find_last_where(color => color == blue) else return 0
  first = colors[left..right].find_where(color => color != blue) else return 0
  last = colors[left..right].find_last_where(color => color != blue) else return 0
  last - first + 1
}

test "a small phone shows all of each lesson at once, with labels that can be read" {
  set_time_limit(240s)
  (width, height) = each((375, 553), (667, 375))
  tab = open_game()
  tab.resize(width, height, pixel_ratio: 2.0)
  for lesson in lessons {
    choose(tab, lesson.title)
    wait(100ms)
    expect tab.count(css(".toolbar button")) == 6 and not tab.overflows_horizontally(css("html"))
    expect (lesson.title, shows_everything(tab, width, height)) == (lesson.title, true)
    expect width_of_tank_writing(tab, lesson.start.tank) >= 40
  }
}

test "labels are written at 9 CSS pixels or more, whatever a phone's size and density" {
  set_time_limit(240s)
  tab = open_game()
  for (width, height) in [(360, 740), (375, 553), (390, 664), (568, 320), (844, 390)] {
    for density in [1.0, 3.0] {
      tab.resize(width, height, pixel_ratio: density)
      wait(100ms)
      expect width_of_tank_writing(tab, weak_spot().start.tank) >= 40
    }
  }
}

// How many CSS pixels wide the cream plate is that's over a thing's base. "400 g" takes 23 at 9 px.
fn width_of_weight_plate(tab: BrowserTab, x: F64, y: F64) -> Int {
  scene = tab.bounding_box(css("#scene"))
  scale = scene.height / 1310.0
  colors = List.filled_by(40, step => {
    across = scene.width / 2.0 + (x - 400.0) * scale - 20.0 + F64(step)
    tab.color_at(css("#scene"), across, (y + 118.0) * scale)
  })

  cream = TestColor { r: 0xf7, g: 0xec, b: 0xd0, a: 255 }
  left = colors.find(cream) else return 0
  right = colors.find_last_where(color => color == cream) else return 0
  expect colors[left..right].count(color => color.g < 120) >= 4
  right - left + 1
}

test "on a small phone, the weights of a cushion, a jar and an iron can be read" {
  set_time_limit(120s)
  (width, height) = each((375, 553), (667, 375))
  tab = open_game()
  tab.resize(width, height, pixel_ratio: 2.0)
  choose(tab, "Soft Landing")
  wait(100ms)
  expect width_of_weight_plate(tab, 225.0, 0.0) >= 23
  expect width_of_weight_plate(tab, 570.0, 0.0) >= 23
  choose(tab, "The Final Exam")
  wait(100ms)
  expect width_of_weight_plate(tab, 300.0, 600.0) >= 23
}

// Quiz 21 has all six kinds of step, and so the longest brief.
test "a small phone shows all of a quiz at once, and the report's button and box can be reached" {
  set_time_limit(240s)
  (width, height) = each((375, 553), (667, 375))
  tab = open_game()
  tab.resize(width, height, pixel_ratio: 2.0)
  for number in [1, 21, 999] {
    choose_quiz(tab, number)
    wait(100ms)
    start = quiz(number).start
    expect title(tab) == "Pop Quiz {number}" and not tab.overflows_horizontally(css("html"))
    expect shows_everything(tab, width, height) and width_of_tank_writing(tab, start.tank) >= 40
    for thing in start.things.filter(it => it.lane == :middle) {
      expect width_of_weight_plate(tab, thing.body.x, thing.body.y) >= 23
    }
  }

  tab.click("Lessons")
  for it in tab.bounding_boxes(css(".quizzes :is(button, input)")) {
    expect it.x >= 0.0 and it.x + it.width <= F64(width)
    expect it.y >= 0.0 and it.y + it.height <= F64(height)
  }

  tab.type("Quiz number", "37")
  tab.click("Go")
  expect title(tab) == "Pop Quiz 37"
}

test "on a small phone, each button of a Plop verdict can be pressed, and all shows after Back" {
  set_time_limit(600s)
  (width, height) = each((375, 553), (667, 375))
  (paper, held, fits) =
    each(("The Final Exam", 8s, false), ("Pop Quiz 21", 8s, false), ("A Long Stride", 1s, true))
  tab = open_game(address: "/?quiz=21")
  if paper != title(tab) { choose(tab, paper) }
  tab.resize(width, height, pixel_ratio: 2.0)
  wait(2s)
  hold_for(tab, held)
  expect await_verdict(tab)[0] == "Plop."
  expect tab.texts(css(".verdict button")).join(", ")
    == if fits { "Show me how, Back, Try again" } else { "Show me how, Try again" }

  // Pointing fails if something else is in the way.
  for label in tab.texts(css(".verdict button")) {
    button = css(".verdict button", text: label)
    it = tab.bounding_box(button)
    expect it.x >= 0.0 and it.x + it.width <= F64(width)
    expect it.y >= 0.0 and it.y + it.height <= F64(height)
    tab.point_at(button, it.width / 2.0, it.height / 2.0)
  }

  if fits { tab.tap(css(".verdict button", text: "Back")) } else { tab.press("b") }
  wait(100ms)
  expect tab.has_text(css(".remark"), if fits { "Back he goes." } else { "He's too long" })
  expect tab.is_visible("Resume") and tab.count(css(".toolbar button")) == 6
  expect shows_everything(tab, width, height) and not tab.overflows_horizontally(css("html"))
}

test "the toolbar is one row of six or two of three, even with its longest labels" {
  set_time_limit(240s)
  tab = open_game()
  tab.press("p")
  tab.press("m")
  for (width, height) in [
    (375, 553), (667, 375), (780, 360), (844, 390), (1200, 800), (1280, 800),
  ] {
    tab.resize(width, height)
    tops = tab.bounding_boxes(css(".toolbar button")).map(it => it.y)
    expect (width, tops[0], tops[3]) == (width, tops[2], tops[5])
  }
}

test "on a small phone, no banner covers the cupboard's labels" {
  set_time_limit(120s)
  (width, height) = each((375, 553), (667, 375))
  tab = open_game()
  tab.resize(width, height)
  choose(tab, "The Final Exam")
  half_cupboard = 400.0 * tab.bounding_box(css("#scene")).height / 1310.0
  for command in ["Pause", "Show me"] {
    tab.click(command)
    banner = tab.bounding_box(css(".banner"))
    expect banner.x >= 0.0 and banner.x + banner.width <= F64(width) / 2.0 - half_cupboard
    expect not banner.overlaps(tab.bounding_box(css(".blackboard")))
  }
}

test "nothing runs off the side of any window, nor off the foot of a wide or phone-sized one" {
  set_time_limit(240s)
  tab = open_game()

  // This has the longest brief, and the hold gives the gauges their widest figures.
  choose(tab, "Twice the Length")
  hold_for(tab, 4s)
  for width in 320..=1120 by 50 {
    for height in 320..=845 by 35 {
      tab.resize(width, height)
      is_too_wide = tab.overflows_horizontally(css("html, .desk, .blackboard, button"))
      is_too_tall =
        tab.bounding_boxes(css(".desk, .blackboard")).any(it => it.y + it.height > F64(height))
      is_wide = width > 560 and width * 10 > height * 13
      must_fit = is_wide or (width >= 375 and height >= 553)
      expect (width, height, is_too_wide, must_fit and is_too_tall) == (width, height, false, false)
    }
  }
}

test "nothing that's clicked or pressed at random makes the page panic" {
  set_time_limit(120s)
  open_game().run_random_steps(40)
}
