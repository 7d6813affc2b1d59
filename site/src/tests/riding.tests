// Riding with a disc. Which one Ride along picks, and what it says, is tested beside ride.stet.
import random
import shading { Vec2, vec2 }
import test_tabs { css, wait }
import ../picture/machinery
import ../picture/shapes { Shape, Sketch }
import ../ride
import ../rules/layouts { Layout }
import ../rules/wall { Deck, Record }
import ../titles
import ../world { World }
import ./helpers/pages { drag_across, draw, open_page, open_paused }
import ./helpers/pictures { twin_of_page }
import ./helpers/worlds { mouse, open_world, pixel_over, run_world, start_stroke, use_tool }

// ## Ride along

test "a ride follows one record to its turntable and home, and then takes up another" {
  var riding = World(:arches), has_played = false
  _ = riding.obey(:toggle_ride)
  first = riding.followed else panic("the arches are always busy")
  while riding.followed == first {
    has_played = has_played or ride.commentary(riding.jukebox, first).starts_with("It's playing")
    riding.step()
    riding.move_camera(1.0 / 60)
  }

  expect has_played and riding.followed is not none
  expect riding.camera.zoom > 2.5 and (riding.camera.center - first.slot_center()).length() < 300

  _ = riding.obey(:toggle_ride)
  for _ in 0..60 { riding.move_camera(0.1) }
  expect riding.followed is none and riding.camera.zoom < 1.01
}

test "riding along names the record, and brings it to the middle of the view" with test_tabs {
  set_time_limit(180s)
  (tab, jukebox) = (open_page(), twin_of_page().jukebox)
  record = ride.pick(jukebox) else panic("the arches are always busy")
  tab.click("Pause")
  tab.click("Ride along")
  wait(4s)
  draw(tab)
  expect tab.texts(css(".caption > *"))
    == ["{titles.song(record)}, by {titles.artist(record)}", ride.commentary(jukebox, record)]

  // The ring round it has a radius of 19 units, and the view is 260 high.
  box = tab.bounding_box(css("canvas"))
  ring = tab.color_at(css("canvas"), box.width / 2, box.height * (0.5 + 18.6 / 260))
  expect min(ring.r, min(ring.g, ring.b)) > 170

  tab.press("r")
  wait(200ms)
  expect tab.count(css(".caption")) == 0
}

// ## Pressing a disc with Look

// The world runs on for `ticks` while the button is down.
fn press_at(edit looking: World, point: Vec2, ticks: Int = 0) -> Record? {
  start_stroke(edit looking, :look, [point])
  for _ in 0..ticks { looking.step() }
  _ = looking.obey(:release(mouse))
  looking.followed
}

fn vinyl_in(sketch: Sketch) -> List<Shape> { sketch.shapes.filter(shape => shape.style == :vinyl) }

// This goes by the picture alone, where later shapes cover earlier ones.
fn disc_seen_at(point: Vec2, drawn: [Shape]) -> Shape? {
  var top: Shape? = none, nearest: Shape? = none
  for shape in drawn {
    distance = (shape.from - point).length()
    if distance <= shape.radius { top = shape }
    if distance < 40 and drawn.all(other => (other.from - point).length() >= distance) {
      nearest = shape
    }
  }

  top else nearest
}

test "looking at a disc starts a ride, and looking at the wall ends it" {
  var riding = open_world(:arches)
  while riding.jukebox.first_in(:turntable(:mint, :platter)) is none { riding.step() }
  record = riding.jukebox.first_in(:turntable(:mint, :platter)) else panic("mint is playing")

  // By then it has slid from the rack to the platter.
  run_world(edit riding, 1s)
  use_tool(edit riding, :look, [riding.jukebox.point_of(record)])
  expect riding.followed == record
  start_stroke(edit riding, :look, [vec2(6, 716)])
  expect riding.followed is none
}

test "pressing the disc on top of a pile rides with that one" {
  var looking = open_world(:arches)
  expect press_at(edit looking, vec2(765, 256)).map(titles.song) == "Neon River"
  record = press_at(edit looking, vec2(651, 318)) else panic("there's a disc there")
  expect titles.song(record) == "Paper Promise"
  expect ride.commentary(looking.jukebox, record).starts_with("Going to Mint.")
}

test "a press rides with the disc that's seen there, or else the nearest, and rings that one" (
  seed: u16,
) {
  set_time_limit(240s)
  var looking = open_world([Layout.arches, :serpent, :sunburst][seed % 3])
  var rng = random.new(seed)
  for _ in 0..12 {
    for _ in 0..3 {
      (x, y) = rng.float32_pair()
      record = Record.under(vec2(x, y) * wall.size) else continue
      looking.jukebox.request(record, Deck.all[rng.below(5)], :viewer)
    }

    run_world(edit looking, 10s)
    drawn = vinyl_in(machinery.sketch_of(looking))
    for shape in drawn {
      for spread in [F32(0), 30, 100] {
        (x, y) = rng.float32_pair()
        point = shape.from + (vec2(x, y) - 0.5) * spread
        ridden = press_at(edit looking, point).map(record => {
          var alone = Sketch {}
          looking.discs.out[record].draw(edit alone)
          vinyl_in(alone)[0]
        })

        expect ridden == disc_seen_at(looking.camera.point_under(pixel_over(looking, point)), drawn)
      }
    }

    if press_at(edit looking, drawn[rng.below(drawn.size)].from) is some(record) {
      rings = machinery.sketch_of(looking).shapes.filter(shape => shape.style == :ring)
      expect rings.any(ring => ring.radius == 19 and ring.from == looking.discs.out[record].at)
    }
  }
}

test "a ride is with the disc that was pressed, though it moves on before the release" (ticks: u8) {
  set_time_limit(120s)
  var looking = open_world(:arches)
  for _ in 0..ticks { looking.step() }
  for _, disc in looking.discs.out {
    if disc.place is not :hand(_) { continue }
    var paused = copy looking, running = copy looking
    pressed = press_at(edit paused, disc.at) else panic("there's a disc there")
    ridden = press_at(edit running, disc.at, ticks: 15)
    expect ridden == if running.discs.out.has(pressed) { some(pressed) } else { none }
  }
}

test "with Look, pressing the pink disc on top of its pile names that one" with test_tabs {
  set_time_limit(180s)
  tab = open_paused(1000, 680)
  tab.click("Look")
  drag_across(tab, vec2(765, 256), vec2(765, 256))
  wait(200ms)
  expect tab.has_text(css(".caption b"), "Neon River")
}
