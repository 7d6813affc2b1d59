// Helpers for the tests that look at the page. Points are in the wall's units.
import shading { Rgb, Vec2, rgb }
import test_tabs { BrowserTab, css, open_blank_tab, wait }

// The world moves on by this much each time that it's drawn.
pub const ticks_per_draw = 12

pub fn open_page() -> BrowserTab {
  tab = open_blank_tab()
  tab.add_gpu()
  tab.resize(1000, 680)
  tab.set_frame_rate(10)
  tab.visit("/")
  draw(tab)
  tab
}

// The world is just as `World(:arches)` makes it, and hasn't been drawn.
pub fn open_paused(width: Int, height: Int, has_touch_screen: Bool = false) -> BrowserTab {
  tab = open_blank_tab()
  tab.add_gpu()
  if has_touch_screen { tab.add_touch_screen() }
  tab.resize(width, height)
  tab.set_frame_rate(10)
  tab.visit("/")
  tab.set_gpu_drawing(false)
  tab.press("p")
  wait(300ms)
  tab
}

pub fn clear_the_wall(tab: BrowserTab) {
  tab.click("Start over")
  tab.click("Bare wall")
}

// Drawing in software is slow, so it's only turned on for the frames that are looked at.
pub fn draw(tab: BrowserTab) {
  tab.set_gpu_drawing(true)
  wait(200ms)
  tab.set_gpu_drawing(false)
}

// Where a point is on the canvas while the whole wall is in view.
pub fn pixel_of(tab: BrowserTab, point: Vec2) -> (F64, F64) {
  box = tab.bounding_box(css("canvas"))
  scale = min(box.width / 1378, box.height / 748)
  (box.width / 2 + F64(point.x - 675) * scale, box.height / 2 + F64(point.y - 360) * scale)
}

pub data Seen { r: Int, g: Int, b: Int }

pub fn Seen.brightest(self) -> Int { max(@r, max(@g, @b)) }

// Whether this is bright, and has about the same balance of red, green and blue.
pub fn Seen.has_hue_of(self, color: Rgb, brighter_than: Int = 130) -> Bool {
  (seen, wanted) = (rgb(F32(@r), F32(@g), F32(@b)), color.to_srgb())
  error = seen / F32(@brightest()) - wanted / max(wanted.r, max(wanted.g, wanted.b))
  @brightest() > brighter_than and [error.r, error.g, error.b].all(part => part.abs() < 0.25)
}

pub fn look_at(tab: BrowserTab, point: Vec2) -> Seen {
  (left, top) = pixel_of(tab, point)
  color = tab.color_at(css("canvas"), left, top)
  Seen { r: color.r, g: color.g, b: color.b }
}

pub fn point_to(tab: BrowserTab, point: Vec2) {
  (left, top) = pixel_of(tab, point)
  tab.point_at(css("canvas"), left, top)
}

pub fn drag_across(tab: BrowserTab, from: Vec2, to: Vec2) {
  point_to(tab, from)
  tab.pointer_down()
  point_to(tab, to)
  tab.pointer_up()
}
