// Helpers for tests that open the page and work its controls. Points are in the wall's units.
import shading { Vec2 }
import test_tabs { BrowserTab, becomes_true, css, open_blank_tab, wait }
import ./worlds { whole_wall }

fn visit_page(width: Int, height: Int, has_touch_screen: Bool) -> BrowserTab {
  tab = open_blank_tab()
  tab.add_gpu()
  if has_touch_screen { tab.add_touch_screen() }
  tab.resize(width, height)
  tab.set_frame_rate(10)
  tab.visit("/")
  tab
}

// The world is running, and has been drawn once.
pub fn open_page() -> BrowserTab {
  tab = visit_page(1000, 680, false)
  draw(tab)
  tab
}

// The world is just as `World(:arches)` makes it, and hasn't been drawn.
pub fn open_paused(width: Int, height: Int, has_touch_screen: Bool = false) -> BrowserTab {
  tab = visit_page(width, height, has_touch_screen)
  tab.set_gpu_drawing(false)
  tab.press("p")
  wait(300ms)
  tab
}

// The world moves on by this much each time that it's drawn.
pub const ticks_per_draw = 12

// Drawing in software is slow, so it's only turned on for the frames that are looked at.
pub fn draw(tab: BrowserTab) {
  tab.set_gpu_drawing(true)
  wait(200ms)
  tab.set_gpu_drawing(false)
}

// ## The mouse

pub fn clear_the_wall(tab: BrowserTab) {
  tab.click("Start over")
  tab.click("Bare wall")
}

// Where a point is on the canvas while the whole wall is in view.
pub fn pixel_of(tab: BrowserTab, point: Vec2) -> (F64, F64) {
  box = tab.bounding_box(css("canvas"))
  scale = min(box.width / F64(whole_wall.x), box.height / F64(whole_wall.y))
  (box.width / 2 + F64(point.x - 675) * scale, box.height / 2 + F64(point.y - 360) * scale)
}

pub fn point_to(tab: BrowserTab, point: Vec2) {
  (left, top) = pixel_of(tab, point)
  tab.point_at(css("canvas"), left, top)
}

pub fn drag_across(tab: BrowserTab, from: Vec2, to: Vec2) {
  point_to(tab, from)
  tab.pointer_down()
  point_to(tab, to)
  tab.pointer_up()
}

// ## The keys

// Tab gets to the wall just after the title strips.
pub fn tab_to_the_wall(tab: BrowserTab) {
  tab.focus(css(".deck-violet"))
  tab.press("tab")
}

// Each press moves the crosshair by 10 pixels, which here is 13.8 of the wall's units.
pub fn steer(tab: BrowserTab, arrow: Str, presses: Int) {
  for _ in 0..presses { tab.press("shift+{arrow}") }
}

// ## Reading the page

pub fn counter(tab: BrowserTab, label: Str) -> Int {
  text = tab.texts(css(".counters span")).first_where(shown => shown.ends_with(label))
    else panic("there's no such counter")
  text.cut(' ').0.replace(",", "").to_int() else panic("a counter starts with its number")
}

pub fn can_undo(tab: BrowserTab) -> Bool {
  wait(200ms)
  not tab.is_disabled("Undo")
}

// Finds out by adding an arm there, once any toast has gone.
pub fn has_rail_at(tab: BrowserTab, pixel: (F64, F64)) -> Bool {
  tab.press("3")
  tab.point_at(css("canvas"), pixel.0, pixel.1)
  expect becomes_true(6s, () => tab.count(css(".toast")) == 0)
  tab.pointer_down()
  tab.pointer_up()
  wait(200ms)
  not tab.is_visible("An arm needs a rail to stand on.")
}
