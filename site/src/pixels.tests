// Helpers for the tests that read the picture.
import test_tabs { BrowserTab, TestColor, css }

// How the room fills a canvas of this many CSS pixels. It shows 1,310 mm from top to bottom, of
// which 135 are above the cupboard. This is written apart from `Camera`, so that the tests notice a
// slip there.
pub data Framing { width: F64, height: F64 }

pub fn framing_of(tab: BrowserTab) -> Framing {
  scene = tab.bounding_box(css("#scene"))
  Framing { width: scene.width, height: scene.height }
}

// These give the pixel for a place in the cupboard's millimeters.
pub fn Framing.across(self, x: F64) -> F64 { @width / 2.0 + (x - 400.0) * @scale() }
pub fn Framing.down(self, y: F64) -> F64 { (y + 135.0) * @scale() }

fn Framing.scale(self) -> F64 { @height / 1310.0 }

// A test's window is this size until it's resized.
const desktop = Framing { width: 1280.0, height: 800.0 }

// The color at a place in the cupboard's millimeters, in that window.
pub fn color_at(tab: BrowserTab, x: F64, y: F64) -> TestColor {
  tab.color_at(css("#scene"), desktop.across(x), desktop.down(y))
}

pub fn is_orange(color: TestColor) -> Bool { color.r > 180 and color.b < 110 and color.a == 255 }
