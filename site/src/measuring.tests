// Measures the picture as Chromium lays it out, after every transform and style. Lengths are in the
// square's own centimeters.
import test_tabs { BrowserTab, css, open_tab }
import ./geometry { Circle }
import ./gesture { half_view }
import ./playing

// Between them, these have rings of every count and landmarks of every kind.
pub const dances_to_measure = [1, 2, 3, 4, 5, 6, 7, 8, 9, 10, 11, 12, 13, 517, 9999]

// Opens a dance in a window so large that a pixel is a centimeter.
pub fn open_to_scale(dance: Int) -> BrowserTab {
  tab = open_tab("/?dance={dance}")
  tab.resize(2 * half_view + 540, 2 * half_view + 32)
  expect tab.bounding_box(css(".board")).width == F64(2 * half_view)
  tab
}

// A shape's middle and half its width, leaving out its stroke.
pub data Drawn { x: F64, y: F64, radius: F64 }

// Each match in a picture whose middle is the origin, and which reaches `half_width` to each side.
pub fn measure_in(tab: BrowserTab, picture: Str, half_width: Int, selector: Str) -> List<Drawn> {
  frame = tab.bounding_box(css(picture))
  scale = F64(2 * half_width) / frame.width
  tab.bounding_boxes(css("{picture} {selector}")).map(box => Drawn {
    x: (box.x + box.width / 2.0 - frame.x - frame.width / 2.0) * scale,
    y: (box.y + box.height / 2.0 - frame.y - frame.height / 2.0) * scale,
    radius: box.width / 2.0 * scale,
  })
}

pub fn measure(tab: BrowserTab, selector: Str) -> List<Drawn> {
  measure_in(tab, ".board", half_view, selector)
}

pub fn Drawn.distance_to(self, x: F64, y: F64) -> F64 { (@x - x).hypot(@y - y) }

// To the nearest centimeter.
pub fn Drawn.circle(self) -> Circle {
  center = geometry.Point { x: @x.round().to_int_clamped(), y: @y.round().to_int_clamped() }
  Circle { center, radius: @radius.round().to_int_clamped() }
}

// Whether a match is what's on top at some distance from a point. Unlike a box, this takes in
// strokes.
pub fn is_painted(
  tab: BrowserTab,
  selector: Str,
  from: geometry.Point,
  degrees: Int,
  distance: Int,
) -> Bool {
  angle = F64(degrees).to_radians()
  x = F64(from.x) + F64(distance) * angle.cos()
  y = F64(from.y) + F64(distance) * angle.sin()
  playing.point(tab, x.round().to_int_clamped(), y.round().to_int_clamped())
  tab.count(css("{selector}:hover")) > 0
}
