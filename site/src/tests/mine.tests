// How the viewer's own records are marked and counted. That they go first is tested in
// rules/jukebox/errands.tests and rules/jukebox/turntables.tests.
import shading { vec2 }
import test_tabs { BrowserTab, becomes_true, css, wait }
import ../picture/discs { Disc }
import ../report { Report }
import ../rules/collection { Place }
import ../rules/jukebox { deliver_to_rose }
import ../rules/requests { Asker }
import ../rules/wall { Record }
import ./helpers/jukeboxes { ticks_in }
import ./helpers/pages { counter, drag_across, draw, open_page, ticks_per_draw }
import ./helpers/pictures { look_at, twin_of_page }
import ./helpers/worlds { expect_marks_on_mine, open_idle_world, use_tool }

test "the report and the marks follow mine through a turntable's rack" {
  var world = open_idle_world(:bare), story = List<(Int, Int?, Bool, Int)>()
  records = List.filled_by(4, k => Record.in_cell(k, 30) else panic("shelf 30 has no niche"))
  for tick in 0..ticks_in(30s) {
    if tick % 30 == 0 and tick < 120 {
      asker: Asker = if tick < 60 { :crowd } else { :viewer }
      deliver_to_rose(edit world.jukebox, records[tick / 30], asker)
    }

    world.step()
    report = Report(world)
    now = (report.playing[0]?.column, report.is_playing_mine[0], report.mine)
    if tick >= 120 and story.last().map(last => (last.1, last.2, last.3)) != now {
      expect_marks_on_mine(world)
      story.push((tick / 6, now.0, now.1, now.2))
    }
  }

  // Each has the tenth of a second, the record on Rose, whether that's said to be mine, and the
  // count.
  expect story == [
    (20, 0, false, 2),
    (30, 2, true, 2),
    (60, 3, true, 1),
    (160, 1, false, 0),
    (260, none, false, 0),
  ]
}

test "a title strip says when it's playing mine, and the counter drops as each play ends"
    with test_tabs {
  set_time_limit(240s)
  tab = open_page()
  tab.click(css(".deck-mint"))
  drag_across(tab, vec2(640, 470), vec2(665, 470))
  wait(200ms)
  expect counter(tab, "mine") == 2 and tab.count(css(".strip .mine")) == 0

  expect becomes_true(30s, () => tab.has_text(css(".deck-mint"), "Mine"))
  expect counter(tab, "mine") == 2 and tab.count(css(".strip .mine")) == 1
  expect becomes_true(11s, () => counter(tab, "mine") == 1)
  expect becomes_true(30s, () => counter(tab, "mine") == 0)
  expect tab.count(css(".strip .mine")) == 0
}

// Whether all four sides of a white diamond are there.
fn shows_mark(tab: BrowserTab, disc: Disc) -> Bool {
  to_side = disc.mark_radius() * 0.42
  [vec2(1, 1), vec2(1, -1), vec2(-1, 1), vec2(-1, -1)].all(toward => {
    seen = look_at(tab, disc.at + toward * to_side)
    min(seen.r, min(seen.g, seen.b)) > 150
  })
}

table stage_of(place: Place) -> Str? {
  :hand(_)                => "hand"
  :ledge(_, _)            => "ledge"
  :turntable(_, :waiting) => "rack"
  :turntable(_, :platter) => "platter"
  _                       => none
}

test "mine can be told from the crowd's in a hand, on a ledge, in the rack and on the platter"
    with test_tabs {
  set_time_limit(1200s)
  tab = open_page()
  var twin = twin_of_page(), stages = Set<Text>()
  (from, to) = (vec2(880, 300), vec2(895, 300))
  tab.click(css(".deck-amber"))
  drag_across(tab, from, to)
  _ = twin.obey(:choose_deck(:amber))
  use_tool(edit twin, :brush, [from, to])
  [record] = twin.jukebox.requests.waiting.keys().filter(wanted => twin.jukebox.is_mine(wanted))
    else panic("so short a stroke makes one request")

  while twin.jukebox.is_mine(record) and stages.size < 4 {
    for _ in 0..ticks_per_draw { twin.step() }
    stage = stage_of(twin.jukebox.records.place_of(record))
    if stage is some(name) and not stages.has(name) {
      stages.add(name)
      draw(tab)
      expect shows_mark(tab, twin.discs.out[record])
      for other, disc in twin.discs.out {
        if other != record and twin.jukebox.errands[other].deck == :amber {
          expect (disc.at - twin.discs.out[record].at).length() < 3 or not shows_mark(tab, disc)
        }
      }
    } else {
      wait(200ms)
    }
  }

  expect stages.size == 4
}
