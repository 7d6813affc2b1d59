import shading { Rgb, Vec2 }
import test_tabs { BrowserTab, becomes_true, css, open_tab, wait }
import ./picture/palette
import ./rules/wall { Deck, Record }
import ./titles
import ./tools { Tool }
import ./tests/helpers/pages {
  can_undo, clear_the_wall, counter, drag_across, draw, has_rail_at, open_page, open_paused,
  pixel_of, point_to, steer, tab_to_the_wall, ticks_per_draw,
}
import ./tests/helpers/pictures { flank_of, labels, look_at, shows_most_of, twin_of_page }

with test_tabs

test "the wheel and the keys zoom" {
  set_time_limit(180s)
  tab = open_page()
  (rim, mint) = (Deck.mint.center() + vec2(-40, 45), palette.of_deck(:mint))
  tab.scroll_by(css("canvas"), 0, -400)
  draw(tab)
  expect not look_at(tab, rim).has_hue_of(mint)
  tab.press("0")
  draw(tab)
  expect look_at(tab, rim).has_hue_of(mint)
}

test "the marquee names what's playing, and keeps count" {
  set_time_limit(180s)
  (tab, machine) = (open_page(), twin_of_page().jukebox)
  for deck in Deck.all {
    expect tab.texts(css(".deck-{deck.name} > *"))
      == match machine.first_in(:turntable(deck, :platter)) {
        some(record) => [titles.song(record), titles.artist(record)]
        none => ["· · ·", "{deck.title} is silent"]
      }
  }

  tally = machine.tally
  expect tab.texts(css(".counters span"))[1..]
    == ["{tally.played} played", "{tally.relayed} relayed", "{tally.carried} carried", "0 mine"]

  clear_the_wall(tab)
  tab.click("Request")
  drag_across(tab, vec2(550, 440), vec2(750, 440))
  wait(200ms)
  expect tab.texts(css(".counters span"))
    == ["18 wanted", "0 played", "0 relayed", "0 carried", "18 mine"]
  expect tab.is_visible("Mint is silent")
}

test "the sound is off until it's asked for, and then plays without a fault" {
  set_time_limit(180s)
  tab = open_page()
  expect tab.attribute("Sound", "aria-pressed") == "false"
  tab.click("Sound")
  wait(2s)
  expect tab.attribute("Sound", "aria-pressed") == "true"
}

// The crowd has had some records played on every wall but a bare one.
fn is_still_bare(tab: BrowserTab) -> Bool {
  wait(200ms)
  tab.texts(css(".counters span"))[1] == "0 played"
}

test "the key for the sound doesn't start over, just after a wall has been chosen" {
  set_time_limit(180s)
  tab = open_page()
  clear_the_wall(tab)
  expect is_still_bare(tab)
  tab.press("s")
  expect is_still_bare(tab) and tab.attribute("Sound", "aria-pressed") == "true"
}

test "no shortcut undoes the viewer's work, wherever the focus is" {
  set_time_limit(960s)
  tab = open_page()
  clear_the_wall(tab)
  tab.click("Request")
  drag_across(tab, vec2(550, 440), vec2(750, 440))
  for _ in 0..tab.count(css("button, input, select, [tabindex]")) + 1 {
    tab.press("tab")
    for key in "1 2 3 4 5 c r p h s + - 0 left right up down".split(' ') { tab.press(key) }
    wait(200ms)
    expect tab.is_visible("18 wanted")
  }
}

test "records can be requested without a mouse" {
  set_time_limit(180s)
  tab = open_page()
  clear_the_wall(tab)
  tab.press("1")
  tab_to_the_wall(tab)
  tab.press("space")
  wait(200ms)
  expect tab.is_visible("8 wanted")
}

test "the controls and the counters fit on a phone" {
  set_time_limit(180s)
  tab = open_page()
  tab.resize(360, 640)
  wait(200ms)
  buttons = ["Undo", "Take back"].map(label => css("button", text: label))
  for target in [css(".counters .mine"), css("footer label")] + buttons {
    box = tab.bounding_box(target)
    expect box.x >= 0 and box.x + box.width <= 360 and box.y + box.height <= 640
  }
}

fn drag_by_keys(tab: BrowserTab, arrow: Str, presses: Int) {
  tab.press("enter")
  steer(tab, arrow, presses)
  tab.press("enter")
}

test "every tool can be used with the keys alone" {
  set_time_limit(300s)
  tab = open_page()
  clear_the_wall(tab)
  tab_to_the_wall(tab)
  steer(tab, "down", 8)
  for tool in [Tool.brush, :rail, :arm, :look, :erase] {
    tab.press("{Int(tool) + 1}")
    match tool {
      :brush => {
        drag_by_keys(tab, "left", 8)
        wait(200ms)
        expect tab.is_visible("10 requests need more rail to reach a turntable.")
      }
      :rail => {
        // This one passes over Mint, so the two requests that were dealt to that come in reach.
        drag_by_keys(tab, "right", 20)
        wait(200ms)
        expect tab.is_visible("8 requests need more rail to reach a turntable.")
      }
      :arm => {
        tab.press("space")
        wait(200ms)
        expect tab.count(css(".toast")) == 0
        tab.press("space")
        wait(200ms)
        expect tab.is_visible("That rail has no room for another arm.")
      }
      :look => {
        steer(tab, "left", 12)
        steer(tab, "down", 10)
        expect becomes_true(20s, () => not tab.is_visible("Mint is silent"))

        // The disc has to slide from the rack to the platter before it can be pressed there.
        wait(500ms)
        tab.press("space")
        wait(200ms)
        expect tab.has_text(css(".caption"), "It's playing on Mint.")
        tab.press("0")
      }
      :erase => {
        drag_by_keys(tab, "up", 14)
        wait(200ms)
        tab.press("3")
        steer(tab, "down", 4)
        tab.press("space")
        wait(200ms)
        expect tab.is_visible("An arm needs a rail to stand on.")
      }
    }
  }
}

fn tap_the_wall(tab: BrowserTab) {
  tab.finger_down(css("canvas"), 20, 10)
  tab.finger_up()
  wait(200ms)
}

fn expect_toasts_clear_of_controls(tab: BrowserTab, width: Int, height: Int) {
  controls = tab.bounding_boxes(css("header button, footer :is(button, input, label)"))
  for toast in tab.bounding_boxes(css(".toast")) {
    expect toast.x >= 0 and toast.x + toast.width <= F64(width)
    expect toast.y >= 0 and toast.y + toast.height <= F64(height)
    expect not controls.any(control => control.overlaps(toast))
  }
}

test "on a phone, the toast that asks for a rail leaves the Rail button free" {
  set_time_limit(180s)
  (width, height) = each((360, 640), (390, 844), (412, 915), (844, 390))
  tab = open_paused(width, height, has_touch_screen: true)
  clear_the_wall(tab)
  tab.tap("Arm")
  tap_the_wall(tab)
  expect tab.is_visible("An arm needs a rail to stand on.")
  expect_toasts_clear_of_controls(tab, width, height)
  tab.tap("Rail")
  expect tab.attribute("Rail", "aria-pressed") == "true" and tab.count(css(".toast")) == 1
}

// The first of these takes two lines on a phone.
fn show_three_toasts(tab: BrowserTab) {
  clear_the_wall(tab)
  drag_across(tab, vec2(100, 200), vec2(1250, 200))
  tab.press("4")
  drag_across(tab, vec2(675, 20), vec2(675, 400))
  tab.press("2")
  drag_across(tab, vec2(675, 100), vec2(675, 300))
  tab.press("ctrl+z")
  tap_the_wall(tab)
  tab.press("3")
  tap_the_wall(tab)
}

test "at any size, toasts stay over the wall, and the newest is in view" {
  set_time_limit(300s)
  tab = open_paused(1000, 680, has_touch_screen: each(true, false))
  show_three_toasts(tab)
  expect tab.count(css(".toast")) == 3
  for width in [320, 360, 412, 568, 640, 641, 844, 1000, 1270, 1271, 1920] {
    for height in [320, 360, 390, 499, 500, 568, 640, 915, 1200] {
      // A window that's smaller than any phone has no wall to speak of.
      if max(width, height) < 568 { continue }
      tab.resize(width, height)
      expect tab.is_visible("An arm needs a rail to stand on.")
      expect_toasts_clear_of_controls(tab, width, height)
      wall = tab.bounding_box(css("canvas"))
      expect tab.bounding_boxes(css(".toast"))
        .all(toast => wall.y <= toast.y and toast.y + toast.height <= wall.y + wall.height)
    }
  }
}

test "no toast lies over the menu, and the wall round one can still be pressed" {
  set_time_limit(180s)
  tab = open_paused(360, 640, has_touch_screen: true)
  show_three_toasts(tab)
  tab.tap("Start over")
  menu = tab.bounding_box(css("[role=menu]"))
  expect tab.bounding_boxes(css("[role=menu], .toast")).filter(box => box.overlaps(menu)) == [menu]
  tab.press("escape")
  expect tab.count(css(".toast")) == 3
  tab.press("1")
  tab.finger_down(css("canvas"), 180, 50)
  tab.finger_up()
  wait(200ms)
  expect counter(tab, "mine") > 0
}
