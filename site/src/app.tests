import test_tabs { TestColor, wait }
import ./playing { color_at, open_game }

with test_tabs

fn is_orange(color: TestColor) -> Bool { color.r > 180 and color.b < 110 and color.a == 255 }

test "the tank is drawn at the foot of the cupboard" {
  water = color_at(open_game(), 367.0, 1010.0)
  expect water.b > water.r + 60
}

test "the newt is drawn where he has walked to" {
  tab = open_game()
  expect is_orange(color_at(tab, 110.0, -16.0)) and not is_orange(color_at(tab, 380.0, -16.0))
  wait(2s)
  expect is_orange(color_at(tab, 380.0, -16.0)) and not is_orange(color_at(tab, 110.0, -16.0))
}
