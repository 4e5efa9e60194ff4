// That the page fits a small window, and can be read there.
import test_tabs { BrowserTab, TestColor, css, wait }
import ./lessons/first_term { weak_spot }
import ./lessons/syllabus { lessons }
import ./pixels { framing_of }
import ./playing { await_verdict, choose, choose_quiz, hold_for, open_game, title }
import ./quizzes/quiz { quiz }
import ./rules/body { Tank }

with test_tabs

fn shows_everything(tab: BrowserTab, width: Int, height: Int) -> Bool {
  tab.bounding_boxes(css("main, .blackboard, #scene, .desk, .desk button")).all(it => {
    it.x >= 0.0
      and it.y >= 0.0
      and it.x + it.width <= F64(width)
      and it.y + it.height <= F64(height)
  })
}

// A row of the picture's pixels, which has this one in its middle.
fn colors_around(tab: BrowserTab, across: F64, down: F64, count: Size) -> List<TestColor> {
  List.filled_by(
    count,
    step => tab.color_at(css("#scene"), across - F64(count) / 2.0 + F64(step), down),
  )
}

// How many CSS pixels the writing on the tank's label runs for. In a font of 9 px, that's 40.
fn width_of_tank_writing(tab: BrowserTab, tank: Tank) -> Int {
  framing = framing_of(tab)
  colors = colors_around(tab, framing.across(tank.middle()), framing.height - 6.0, 70)
  blue = TestColor { r: 0x8f, g: 0xe6, b: 0xf5, a: 255 }
  left = colors.find(blue) else return 0
  right = colors.find_last_where(color => color == blue) else return 0
  first = colors[left..right].find_where(color => color != blue) else return 0
  last = colors[left..right].find_last_where(color => color != blue) else return 0
  last - first + 1
}

// How many CSS pixels wide the cream plate is that's over a thing's base. "400 g" takes 23 at 9 px.
fn width_of_weight_plate(tab: BrowserTab, x: F64, y: F64) -> Int {
  framing = framing_of(tab)
  colors = colors_around(tab, framing.across(x), framing.down(y - 17.0), 40)
  cream = TestColor { r: 0xf7, g: 0xec, b: 0xd0, a: 255 }
  left = colors.find(cream) else return 0
  right = colors.find_last_where(color => color == cream) else return 0
  expect colors[left..right].count(color => color.g < 120) >= 4
  right - left + 1
}

test "the whole game fits a phone, either way up, and a tablet" {
  (width, height) = each((360, 740), (844, 390), (667, 375), (1024, 768))
  tab = open_game()
  tab.resize(width, height)
  expect not tab.overflows_horizontally(css("html, .desk, .blackboard, button"))
  for panel in tab.bounding_boxes(css(".desk, .blackboard, #scene")) {
    expect panel.y + panel.height <= F64(height)
  }
}

test "a small phone shows all of each lesson at once, with labels that can be read" {
  set_time_limit(240s)
  (width, height) = each((375, 553), (667, 375))
  tab = open_game()
  tab.resize(width, height, pixel_ratio: 2.0)
  for lesson in lessons {
    choose(tab, lesson.title)
    wait(100ms)
    expect tab.count(css(".toolbar button")) == 6 and not tab.overflows_horizontally(css("html"))
    expect (lesson.title, shows_everything(tab, width, height)) == (lesson.title, true)
    expect width_of_tank_writing(tab, lesson.start.tank) >= 40
  }
}

test "labels are written at 9 CSS pixels or more, whatever a phone's size and density" {
  set_time_limit(240s)
  tab = open_game()
  for (width, height) in [(360, 740), (375, 553), (390, 664), (568, 320), (844, 390)] {
    for density in [1.0, 3.0] {
      tab.resize(width, height, pixel_ratio: density)
      wait(100ms)
      expect width_of_tank_writing(tab, weak_spot().start.tank) >= 40
    }
  }
}

test "on a small phone, the weights of a cushion, a jar and an iron can be read" {
  set_time_limit(120s)
  (width, height) = each((375, 553), (667, 375))
  tab = open_game()
  tab.resize(width, height, pixel_ratio: 2.0)
  choose(tab, "Soft Landing")
  wait(100ms)
  expect width_of_weight_plate(tab, 225.0, 0.0) >= 23
  expect width_of_weight_plate(tab, 570.0, 0.0) >= 23
  choose(tab, "The Final Exam")
  wait(100ms)
  expect width_of_weight_plate(tab, 300.0, 600.0) >= 23
}

// Quiz 21 has all six kinds of step, and so the longest brief.
test "a small phone shows all of a quiz at once, and the report's button and box can be reached" {
  set_time_limit(240s)
  (width, height) = each((375, 553), (667, 375))
  tab = open_game()
  tab.resize(width, height, pixel_ratio: 2.0)
  for number in [1, 21, 999] {
    choose_quiz(tab, number)
    wait(100ms)
    start = quiz(number).start
    expect title(tab) == "Pop Quiz {number}" and not tab.overflows_horizontally(css("html"))
    expect shows_everything(tab, width, height) and width_of_tank_writing(tab, start.tank) >= 40
    for thing in start.things.filter(it => it.lane == :middle) {
      expect width_of_weight_plate(tab, thing.body.x, thing.body.y) >= 23
    }
  }

  tab.click("Lessons")
  for it in tab.bounding_boxes(css(".quizzes :is(button, input)")) {
    expect it.x >= 0.0 and it.x + it.width <= F64(width)
    expect it.y >= 0.0 and it.y + it.height <= F64(height)
  }

  tab.type("Quiz number", "37")
  tab.click("Go")
  expect title(tab) == "Pop Quiz 37"
}

test "on a small phone, each button of a Plop verdict can be pressed, and all shows after Back" {
  set_time_limit(600s)
  (width, height) = each((375, 553), (667, 375))
  (paper, held, fits) =
    each(("The Final Exam", 8s, false), ("Pop Quiz 21", 8s, false), ("A Long Stride", 1s, true))
  tab = open_game(address: "/?quiz=21")
  if paper != title(tab) { choose(tab, paper) }
  tab.resize(width, height, pixel_ratio: 2.0)
  wait(2s)
  hold_for(tab, held)
  expect await_verdict(tab)[0] == "Plop."
  expect tab.texts(css(".verdict button")).join(", ")
    == if fits { "Show me how, Back, Try again" } else { "Show me how, Try again" }

  // Pointing fails if something else is in the way.
  for label in tab.texts(css(".verdict button")) {
    button = css(".verdict button", text: label)
    it = tab.bounding_box(button)
    expect it.x >= 0.0 and it.x + it.width <= F64(width)
    expect it.y >= 0.0 and it.y + it.height <= F64(height)
    tab.point_at(button, it.width / 2.0, it.height / 2.0)
  }

  if fits { tab.tap(css(".verdict button", text: "Back")) } else { tab.press("b") }
  wait(100ms)
  expect tab.has_text(css(".remark"), if fits { "Back he goes." } else { "He's too long" })
  expect tab.is_visible("Resume") and tab.count(css(".toolbar button")) == 6
  expect shows_everything(tab, width, height) and not tab.overflows_horizontally(css("html"))
}

test "the toolbar is one row of six or two of three, even with its longest labels" {
  set_time_limit(240s)
  tab = open_game()
  tab.press("p")
  tab.press("m")
  for (width, height) in [
    (375, 553), (667, 375), (780, 360), (844, 390), (1200, 800), (1280, 800),
  ] {
    tab.resize(width, height)
    tops = tab.bounding_boxes(css(".toolbar button")).map(it => it.y)
    expect (width, tops[0], tops[3]) == (width, tops[2], tops[5])
  }
}

test "on a small phone, no banner covers the cupboard's labels" {
  set_time_limit(120s)
  (width, height) = each((375, 553), (667, 375))
  tab = open_game()
  tab.resize(width, height)
  choose(tab, "The Final Exam")
  framing = framing_of(tab)
  half_cupboard = framing.across(400.0) - framing.across(0.0)
  for command in ["Pause", "Show me"] {
    tab.click(command)
    banner = tab.bounding_box(css(".banner"))
    expect banner.x >= 0.0 and banner.x + banner.width <= F64(width) / 2.0 - half_cupboard
    expect not banner.overlaps(tab.bounding_box(css(".blackboard")))
  }
}

test "nothing runs off the side of any window, nor off the foot of a wide or phone-sized one" {
  set_time_limit(240s)
  tab = open_game()

  // This has the longest brief, and the hold gives the gauges their widest figures.
  choose(tab, "Twice the Length")
  hold_for(tab, 4s)
  for width in 320..=1120 by 50 {
    for height in 320..=845 by 35 {
      tab.resize(width, height)
      is_too_wide = tab.overflows_horizontally(css("html, .desk, .blackboard, button"))
      is_too_tall =
        tab.bounding_boxes(css(".desk, .blackboard")).any(it => it.y + it.height > F64(height))
      is_wide = width > 560 and width * 10 > height * 13
      must_fit = is_wide or (width >= 375 and height >= 553)
      expect (width, height, is_too_wide, must_fit and is_too_tall) == (width, height, false, false)
    }
  }
}
