// The marquee, and the controls for the view, the pace and the sound.
import shading { vec2 }
import test_tabs { BrowserTab, css, wait }
import ../picture/palette
import ../rules/wall { Deck }
import ../titles
import ./helpers/pages { clear_the_wall, drag_across, draw, open_page, open_paused }
import ./helpers/pictures { look_at, twin_of_page }

with test_tabs

test "the marquee names what's playing, and keeps count" {
  set_time_limit(180s)
  (tab, jukebox) = (open_page(), twin_of_page().jukebox)
  for deck in Deck.all {
    expect tab.texts(css(".deck-{deck.name} > *"))
      == match jukebox.first_in(:turntable(deck, :platter)) {
        some(record) => [titles.song(record), titles.artist(record)]
        none => ["· · ·", "{deck.title} is silent"]
      }
  }

  tally = jukebox.tally
  expect tab.texts(css(".counters span"))[1..]
    == ["{tally.played} played", "{tally.relayed} relayed", "{tally.carried} carried", "0 mine"]

  clear_the_wall(tab)
  tab.click("Request")
  drag_across(tab, vec2(550, 440), vec2(750, 440))
  wait(200ms)
  expect tab.texts(css(".counters span"))
    == ["18 wanted", "0 played", "0 relayed", "0 carried", "18 mine"]
  expect tab.is_visible("Mint is silent")
}

fn counters_after_unpausing(tab: BrowserTab, time: Duration) -> List<Text> {
  tab.press("p")
  wait(time)
  tab.press("p")
  tab.texts(css(".counters span"))
}

test "Hurry runs the world four times as fast, but not while it's paused" {
  set_time_limit(240s)
  hurried = open_paused(1000, 680)
  at_first = hurried.texts(css(".counters span"))
  hurried.click("Hurry")
  wait(2s)
  expect hurried.texts(css(".counters span")) == at_first and at_first.size == 5
  seen = counters_after_unpausing(hurried, 5s)
  hurried.close()
  expect seen == counters_after_unpausing(open_paused(1000, 680), 20s) and seen != at_first
}

test "the wheel and the keys zoom" {
  set_time_limit(180s)
  tab = open_page()
  (rim, mint) = (Deck.mint.center() + vec2(-40, 45), palette.of_deck(:mint))
  tab.scroll_by(css("canvas"), 0, -400)
  draw(tab)
  expect not look_at(tab, rim).has_hue_of(mint)
  tab.press("0")
  draw(tab)
  expect look_at(tab, rim).has_hue_of(mint)
}

test "the sound is off until it's asked for, and then plays without a fault" {
  set_time_limit(180s)
  tab = open_page()
  expect tab.attribute("Sound", "aria-pressed") == "false"
  tab.click("Sound")
  wait(2s)
  expect tab.attribute("Sound", "aria-pressed") == "true"
}

test "the controls and the counters fit on a phone" {
  set_time_limit(180s)
  tab = open_page()
  tab.resize(360, 640)
  wait(200ms)
  buttons = ["Undo", "Take back"].map(label => css("button", text: label))
  for target in [css(".counters .mine"), css("footer label")] + buttons {
    box = tab.bounding_box(target)
    expect box.x >= 0 and box.x + box.width <= 360 and box.y + box.height <= 640
  }
}
