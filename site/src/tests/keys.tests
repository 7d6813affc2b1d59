// Working the page without a mouse.
import shading { vec2 }
import test_tabs { BrowserTab, becomes_true, css, wait }
import ../tools { Tool }
import ./helpers/pages {
  can_undo, clear_the_wall, drag_across, has_rail_at, open_page, open_paused, pixel_of, steer,
  tab_to_the_wall,
}

with test_tabs

// The crowd has had some records played on every wall but a bare one.
fn is_still_bare(tab: BrowserTab) -> Bool {
  wait(200ms)
  tab.texts(css(".counters span"))[1] == "0 played"
}

fn drag_by_keys(tab: BrowserTab, arrow: Str, presses: Int) {
  tab.press("enter")
  steer(tab, arrow, presses)
  tab.press("enter")
}

test "records can be requested without a mouse" {
  set_time_limit(180s)
  tab = open_page()
  clear_the_wall(tab)
  tab.press("1")
  tab_to_the_wall(tab)
  tab.press("space")
  wait(200ms)
  expect tab.is_visible("8 wanted")
}

test "every tool can be used with the keys alone" {
  set_time_limit(300s)
  tab = open_page()
  clear_the_wall(tab)
  tab_to_the_wall(tab)
  steer(tab, "down", 8)
  for tool in [Tool.brush, :rail, :arm, :look, :erase] {
    tab.press("{Int(tool) + 1}")
    match tool {
      :brush => {
        drag_by_keys(tab, "left", 8)
        wait(200ms)
        expect tab.is_visible("10 requests need more rail to reach a turntable.")
      }
      :rail => {
        // This one passes over Mint, so the two requests that were dealt to that come in reach.
        drag_by_keys(tab, "right", 20)
        wait(200ms)
        expect tab.is_visible("8 requests need more rail to reach a turntable.")
      }
      :arm => {
        tab.press("space")
        wait(200ms)
        expect tab.count(css(".toast")) == 0
        tab.press("space")
        wait(200ms)
        expect tab.is_visible("That rail has no room for another arm.")
      }
      :look => {
        steer(tab, "left", 12)
        steer(tab, "down", 10)
        expect becomes_true(20s, () => not tab.is_visible("Mint is silent"))

        // The disc has to slide from the rack to the platter before it can be pressed there.
        wait(500ms)
        tab.press("space")
        wait(200ms)
        expect tab.has_text(css(".caption"), "It's playing on Mint.")
        tab.press("0")
      }
      :erase => {
        drag_by_keys(tab, "up", 14)
        wait(200ms)
        tab.press("3")
        steer(tab, "down", 4)
        tab.press("space")
        wait(200ms)
        expect tab.is_visible("An arm needs a rail to stand on.")
      }
    }
  }
}

test "Escape drops a slash by the keys, so the next Enter erases nothing" {
  set_time_limit(180s)
  escapes = each(true, false)
  tab = open_paused(1000, 680)
  tab_to_the_wall(tab)
  tab.press("4")
  tab.press("enter")
  steer(tab, "down", 5)
  if escapes { tab.press("escape") }
  tab.press("enter")
  expect can_undo(tab) != escapes
  expect has_rail_at(tab, pixel_of(tab, vec2(675, 410))) == escapes
}

test "the key for the sound doesn't start over, just after a wall has been chosen" {
  set_time_limit(180s)
  tab = open_page()
  clear_the_wall(tab)
  expect is_still_bare(tab)
  tab.press("s")
  expect is_still_bare(tab) and tab.attribute("Sound", "aria-pressed") == "true"
}

test "no shortcut undoes the viewer's work, wherever the focus is" {
  set_time_limit(960s)
  tab = open_page()
  clear_the_wall(tab)
  tab.click("Request")
  drag_across(tab, vec2(550, 440), vec2(750, 440))
  for _ in 0..tab.count(css("button, input, select, [tabindex]")) + 1 {
    tab.press("tab")
    for key in "1 2 3 4 5 c r p h s + - 0 left right up down".split(' ') { tab.press(key) }
    wait(200ms)
    expect tab.is_visible("18 wanted")
  }
}
