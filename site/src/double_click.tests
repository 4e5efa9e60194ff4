import test_tabs { BrowserTab, css, wait }
import ./playing { await_verdict, choose, grow_by, length_shown, open_game }

with test_tabs

type Pointer = mouse | finger

// Each is tried in a window that suits it.
fn open_for(pointer: Pointer) -> BrowserTab {
  tab = open_game()
  if pointer == :finger { tab.resize(375, 667) }
  tab
}

fn miss_the_tank(tab: BrowserTab) {
  choose(tab, "A Long Stride")
  grow_by(tab, 30, 800ms)
  expect await_verdict(tab)[0] == "Plop." and length_shown(tab) == "13.0 cm"
}

// Presses the middle of the target.
fn press(tab: BrowserTab, pointer: Pointer, target: Str) {
  it = tab.bounding_box(target)
  press_at(tab, pointer, target, it.width / 2.0, it.height / 2.0)
}

fn press_at(tab: BrowserTab, pointer: Pointer, target: Str, x: F64, y: F64) {
  if pointer == :finger { return tab.finger_down(target, x, y) }
  tab.point_at(target, x, y)
  tab.pointer_down()
}

fn lift(tab: BrowserTab, pointer: Pointer) {
  if pointer == :finger { tab.finger_up() } else { tab.pointer_up() }
}

fn click(tab: BrowserTab, pointer: Pointer, target: Str) {
  press(tab, pointer, target)
  lift(tab, pointer)
}

// The banner, if there is one, and his length.
fn state(tab: BrowserTab) -> Text { tab.texts(css(".banner, .gauges .length dd")).join(", ") }

test "a double click or tap on a verdict's button does just what one click does" {
  set_time_limit(600s)
  pointer = each(Pointer.mouse, Pointer.finger)
  (label, outcome) =
    each(("Back", "Paused, 13.0 cm"), ("Show me how", "Teacher's turn"), ("Try again", "10.0 cm"))
  tab = open_for(pointer)
  miss_the_tank(tab)
  button = css(".verdict button", text: label)
  it = tab.bounding_box(button)
  click(tab, pointer, button)
  wait(100ms)
  press_at(tab, pointer, css("main"), it.x + it.width / 2.0, it.y + it.height / 2.0)
  wait(100ms)
  lift(tab, pointer)
  wait(1s)
  expect state(tab).starts_with(outcome)
}

test "after Back, a press that's kept down starts at 0.4 s, and a later one or a key at once" {
  set_time_limit(600s)
  tab = open_game()
  miss_the_tank(tab)
  tab.click(css(".verdict button", text: "Back"))
  match each("hold", "tap", "key") {
    "hold" => {
      wait(200ms)
      press(tab, :mouse, css("#scene"))
      wait(100ms)
      expect state(tab) == "Paused, 13.0 cm"
      wait(300ms)
    }
    "tap" => {
      wait(500ms)
      click(tab, :mouse, css("#scene"))
      wait(1s)
    }
    else => {
      wait(100ms)
      tab.press("space")
      expect not tab.is_visible("Paused")
      wait(1s)
    }
  }

  expect state(tab) == "13.1 cm"
}
