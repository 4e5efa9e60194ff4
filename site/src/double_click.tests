import test_tabs { BrowserTab, css, wait }
import ./playing {
  await_verdict, choose, grow_by, hold_for, length_shown, open_game, set_off_avalanche,
}

with test_tabs

type Pointer = mouse | finger

// Each is tried in a window that suits it.
fn open_for(pointer: Pointer) -> BrowserTab {
  tab = open_game()
  if pointer == :finger { tab.resize(375, 667) }
  tab
}

fn miss_the_tank(tab: BrowserTab) {
  choose(tab, "A Long Stride")
  grow_by(tab, 30, 800ms)
  expect await_verdict(tab)[0] == "Plop." and length_shown(tab) == "13.0 cm"
}

// Presses the middle of the target.
fn press(tab: BrowserTab, pointer: Pointer, target: Str) {
  it = tab.bounding_box(target)
  press_at(tab, pointer, target, it.width / 2.0, it.height / 2.0)
}

fn press_at(tab: BrowserTab, pointer: Pointer, target: Str, x: F64, y: F64) {
  if pointer == :finger { return tab.finger_down(target, x, y) }
  tab.point_at(target, x, y)
  tab.pointer_down()
}

fn lift(tab: BrowserTab, pointer: Pointer) {
  if pointer == :finger { tab.finger_up() } else { tab.pointer_up() }
}

fn click(tab: BrowserTab, pointer: Pointer, target: Str) {
  press(tab, pointer, target)
  lift(tab, pointer)
}

// The banner, if there is one, and his length.
fn state(tab: BrowserTab) -> Text { tab.texts(css(".banner, .gauges .length dd")).join(", ") }

test "a double click or tap on a verdict's button does just what one click does" {
  set_time_limit(600s)
  pointer = each(Pointer.mouse, Pointer.finger)
  (label, outcome) =
    each(("Back", "Paused, 13.0 cm"), ("Show me how", "Teacher's turn"), ("Try again", "10.0 cm"))
  tab = open_for(pointer)
  miss_the_tank(tab)
  button = css(".verdict button", text: label)
  it = tab.bounding_box(button)
  click(tab, pointer, button)
  wait(100ms)
  press_at(tab, pointer, css("main"), it.x + it.width / 2.0, it.y + it.height / 2.0)
  wait(100ms)
  lift(tab, pointer)
  wait(1s)
  expect state(tab).starts_with(outcome)
}

test "after Back, a press that's kept down starts at 0.4 s, and a later one or a key at once" {
  set_time_limit(600s)
  tab = open_game()
  miss_the_tank(tab)
  tab.click(css(".verdict button", text: "Back"))
  match each("hold", "tap", "key") {
    "hold" => {
      wait(200ms)
      press(tab, :mouse, css("#scene"))
      wait(100ms)
      expect state(tab) == "Paused, 13.0 cm"
      wait(300ms)
    }
    "tap" => {
      wait(500ms)
      click(tab, :mouse, css("#scene"))
      wait(1s)
    }
    else => {
      wait(100ms)
      tab.press("space")
      expect not tab.is_visible("Paused")
      wait(1s)
    }
  }

  expect state(tab) == "13.1 cm"
}

type Card = report | lost | won | won_last

fn open_card(tab: BrowserTab, card: Card) {
  match card {
    :report => {
      tab.press("l")
      tab.type("Quiz number", "37")
    }
    :lost => miss_the_tank(tab)
    :won => set_off_avalanche(tab)
    :won_last => {
      choose(tab, "The Final Exam")
      hold_for(tab, 3200ms)
    }
  }

  if card is :won | :won_last { expect await_verdict(tab)[0] == "Splash!" }
}

// Whether a press of the picture or of the big button would be taken for the charm just now.
fn takes_presses(tab: BrowserTab, pointer: Pointer) -> Bool {
  before = state(tab)
  for target in [css("#scene"), css("#charm")] {
    press(tab, pointer, target)
    is_held = tab.count(css(".held")) == 1
    lift(tab, pointer)
    if is_held or state(tab) != before { return true }
  }

  false
}

// This finds the buttons on the page, so it covers any that are added later.
test "whichever button of a card is clicked or tapped, presses do nothing for just 0.4 s" {
  set_time_limit(900s)
  pointer = each(Pointer.mouse, Pointer.finger)
  card = Card.all[each(0..Card.all.size)]
  tab = open_game()
  open_card(tab, card)
  for index, label in tab.texts(css("dialog button")) {
    if index > 0 { open_card(tab, card) }
    click(tab, pointer, css("dialog button", text: label))
    if label == "See your report" { tab.press("escape") }
    expect (label, takes_presses(tab, pointer)) == (label, false)
    wait(390ms)
    expect (label, takes_presses(tab, pointer)) == (label, false)
    wait(20ms)
    expect (label, takes_presses(tab, pointer)) == (label, true)
  }
}

test "there's no wait after a card is closed in any other way, or after the toolbar" {
  set_time_limit(240s)
  tab = open_game()
  open_card(tab, :report)
  match each("box", "enter", "space", "escape", "shortcut", "outside", "refused", "toolbar") {
    "box" => tab.press("enter")
    "enter" => tab.press_in("Back to the newt", "enter")
    "space" => tab.press_in("Go", "space")
    "escape" => tab.press("escape")
    "shortcut" => tab.press_in("Go", "r")
    "outside" => {
      tab.point_at(css("dialog"), -50.0, 50.0)
      tab.pointer_down()
      tab.pointer_up()
    }
    "refused" => {
      tab.type("Quiz number", "0")
      tab.click("Go")
      tab.press("escape")
    }
    else => {
      tab.press("escape")
      tab.click("Restart")
    }
  }

  expect tab.count(css("dialog")) == 0 and takes_presses(tab, :mouse)
}

test "the toolbar works at once after a card's button, and the wait starts afresh with each card" {
  tab = open_game()
  for _ in 0..2 {
    tab.click("Lessons")
    tab.click("Back to the newt")
    wait(300ms)
    expect not takes_presses(tab, :mouse)
  }

  tab.click("Pause")
  expect state(tab) == "Paused, 10.0 cm"
}

test "of two fingers that come early, the one that stays down starts a hold" {
  tab = open_game()
  choose(tab, "A Weak Spot")
  tab.finger_down(css("#scene"), 600.0, 400.0)
  tab.finger_down(css("#charm"), 20.0, 20.0, finger: 2)
  wait(200ms)
  tab.finger_up()
  wait(150ms)
  expect state(tab) == "10.0 cm"
  wait(1050ms)
  tab.finger_up(finger: 2)
  wait(1s)
  expect state(tab) == "12.8 cm"
}

test "whatever ends a hold also ends a press that's waiting to start one" {
  set_time_limit(240s)
  tab = open_game()
  choose(tab, "A Weak Spot")
  press(tab, :finger, css("#scene"))
  wait(100ms)
  ending = each("r", "b", "l", "s", "leave", "cancel")
  match ending {
    "leave" => {
      tab.hide()
      tab.show()
    }
    "cancel" => tab.cancel_touch()
    else => tab.press(ending)
  }

  before = state(tab)
  wait(500ms)
  expect state(tab) == before and tab.count(css(".held")) == 0
}
