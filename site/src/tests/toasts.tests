// A toast lies over the wall, and never over a control.
import shading { vec2 }
import test_tabs { BrowserTab, css, wait }
import ../rules/wall
import ./helpers/pages { clear_the_wall, counter, drag_across, open_paused }

with test_tabs

fn tap_the_wall(tab: BrowserTab) {
  tab.finger_down(css("canvas"), 20, 10)
  tab.finger_up()
  wait(200ms)
}

// The first of these takes two lines on a phone.
fn show_three_toasts(tab: BrowserTab) {
  clear_the_wall(tab)
  drag_across(tab, vec2(100, 200), vec2(1250, 200))
  tab.press("4")
  drag_across(tab, vec2(675, 20), vec2(675, 400))
  tab.press("2")
  drag_across(tab, vec2(675, 100), vec2(675, 300))
  tab.press("ctrl+z")
  tap_the_wall(tab)
  tab.press("3")
  tap_the_wall(tab)
}

fn expect_toasts_clear_of_controls(tab: BrowserTab, width: Int, height: Int) {
  controls = tab.bounding_boxes(css("header button, footer :is(button, input, label)"))
  for toast in tab.bounding_boxes(css(".toast")) {
    expect toast.x >= 0 and toast.x + toast.width <= F64(width)
    expect toast.y >= 0 and toast.y + toast.height <= F64(height)
    expect not controls.any(control => control.overlaps(toast))
  }
}

test "on a phone, the toast that asks for a rail leaves the Rail button free" {
  set_time_limit(180s)
  (width, height) = each((360, 640), (390, 844), (412, 915), (844, 390))
  tab = open_paused(width, height, has_touch_screen: true)
  clear_the_wall(tab)
  tab.tap("Arm")
  tap_the_wall(tab)
  expect tab.is_visible("An arm needs a rail to stand on.")
  expect_toasts_clear_of_controls(tab, width, height)
  tab.tap("Rail")
  expect tab.attribute("Rail", "aria-pressed") == "true" and tab.count(css(".toast")) == 1
}

test "at any size, toasts stay over the wall, and the newest is in view" {
  set_time_limit(300s)
  tab = open_paused(1000, 680, has_touch_screen: each(true, false))
  show_three_toasts(tab)
  expect tab.count(css(".toast")) == 3
  for width in [320, 360, 412, 568, 640, 641, 844, 1000, 1270, 1271, 1920] {
    for height in [320, 360, 390, 499, 500, 568, 640, 915, 1200] {
      // A window that's smaller than any phone has no wall to speak of.
      if max(width, height) < 568 { continue }
      tab.resize(width, height)
      expect tab.is_visible("An arm needs a rail to stand on.")
      expect_toasts_clear_of_controls(tab, width, height)
      wall = tab.bounding_box(css("canvas"))
      expect tab.bounding_boxes(css(".toast"))
        .all(toast => wall.y <= toast.y and toast.y + toast.height <= wall.y + wall.height)
    }
  }
}

test "no toast lies over the menu, and the wall round one can still be pressed" {
  set_time_limit(180s)
  tab = open_paused(360, 640, has_touch_screen: true)
  show_three_toasts(tab)
  tab.tap("Start over")
  menu = tab.bounding_box(css("[role=menu]"))
  expect tab.bounding_boxes(css("[role=menu], .toast")).filter(box => box.overlaps(menu)) == [menu]
  tab.press("escape")
  expect tab.count(css(".toast")) == 3
  tab.press("1")
  tab.finger_down(css("canvas"), 180, 50)
  tab.finger_up()
  wait(200ms)
  expect counter(tab, "mine") > 0
}
