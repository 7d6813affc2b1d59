import random
import shading { Vec2, vec2 }
import ./picture/machinery
import ./picture/shapes { Shape, Sketch }
import ./rules/layouts { Layout }
import ./rules/scheduler { Forecast, Relay, Situation }
import ./rules/wall { Deck }
import ./titles
import ./world { World }
import ./tests/helpers/jukeboxes { record_at }
import ./tests/helpers/worlds { mouse, open_world, pixel_over, run_world, start_stroke, use_tool }

fn told(direct_ticks: Int?, relay_ticks: Int?, is_relayed: Bool) -> Text {
  relay = relay_ticks.map(ticks => Relay { ledge: 0, next_arm: 1, ticks })
  reasoning(Decision { direct_ticks, relay, is_relayed })
}

test told {
  300, 90, true   => "Relaying wins: 1.5 s, against 5.0 s to carry it."
  60, 90, false   => "Carrying wins: 1.0 s, against 1.5 s to relay it."
  60, none, false => "Carried, as there's no way to relay it."
  none, 90, true  => "Relayed, as the arms ahead have no room to back away."
}

test "a carry isn't put down to there being no arm, when it's a ledge that's lacking" {
  arms = [Forecast { notch: 1000 }, Forecast { notch: 1500 }]
  situation = Situation {
    length: 5000,
    arms,
    homes: [1000, 4000],
    ledges: [2500],
    carrier: 0,
    to: 2000,
  }

  expect reasoning(situation.decide()) == "Carried, as there's no way to relay it."
}

test "a ride follows one record to its turntable and home, and then takes up another" {
  var riding = World(:arches), has_played = false
  _ = riding.obey(:toggle_ride)
  first = riding.followed else panic("the arches are always busy")
  while riding.followed == first {
    has_played = has_played or commentary(riding.jukebox, first).starts_with("It's playing")
    riding.step()
    riding.move_camera(1.0 / 60)
  }

  expect has_played and riding.followed is not none
  expect riding.camera.zoom > 2.5 and (riding.camera.center - first.slot_center()).length() < 300

  _ = riding.obey(:toggle_ride)
  for _ in 0..60 { riding.move_camera(0.1) }
  expect riding.followed is none and riding.camera.zoom < 1.01
}

test "looking at a disc starts a ride, and looking at the wall ends it" {
  var riding = open_world(:arches)
  while riding.jukebox.first_in(:turntable(:mint, :platter)) is none { riding.step() }
  record = riding.jukebox.first_in(:turntable(:mint, :platter)) else panic("mint is playing")

  // By then it has slid from the rack to the platter.
  run_world(edit riding, 1s)
  use_tool(edit riding, :look, [riding.jukebox.point_of(record)])
  expect riding.followed == record
  start_stroke(edit riding, :look, [vec2(6, 716)])
  expect riding.followed is none
}

test "a ride is with mine from when it's been sent for until its play ends, arm or no arm" {
  var riding = open_world(:arches), stages = Set<Int>()
  record = record_at(880, 400)
  riding.jukebox.request(record, :rose, :viewer)
  expect pick(riding.jukebox) != record
  while not riding.jukebox.errands.has(record) { riding.step() }
  while not riding.jukebox.errands[record].is_played {
    expect pick(riding.jukebox) == record
    stages.add(progress(riding.jukebox.records.place_of(record)))
    riding.step()
  }

  expect stages.size == 3 and pick(riding.jukebox) != record
}

// The world runs on for `ticks` while the button is down.
fn press_at(edit looking: World, point: Vec2, ticks: Int = 0) -> Record? {
  start_stroke(edit looking, :look, [point])
  for _ in 0..ticks { looking.step() }
  _ = looking.obey(:release(mouse))
  looking.followed
}

test "pressing the disc on top of a pile rides with that one" {
  var looking = open_world(:arches)
  expect press_at(edit looking, vec2(765, 256)).map(titles.song) == "Neon River"
  record = press_at(edit looking, vec2(651, 318)) else panic("there's a disc there")
  expect titles.song(record) == "Paper Promise"
  expect commentary(looking.jukebox, record).starts_with("Going to Mint.")
}

fn vinyl_in(sketch: Sketch) -> List<Shape> { sketch.shapes.filter(shape => shape.style == :vinyl) }

// This goes by the picture alone, where later shapes cover earlier ones.
fn disc_seen_at(point: Vec2, drawn: [Shape]) -> Shape? {
  var top: Shape? = none, nearest: Shape? = none
  for shape in drawn {
    distance = (shape.from - point).length()
    if distance <= shape.radius { top = shape }
    if distance < 40 and drawn.all(other => (other.from - point).length() >= distance) {
      nearest = shape
    }
  }

  top else nearest
}

test "a press rides with the disc that's seen there, or else the nearest, and rings that one" (
  seed: u16,
) {
  set_time_limit(240s)
  var looking = open_world([Layout.arches, :serpent, :sunburst][seed % 3])
  var rng = random.new(seed)
  for _ in 0..12 {
    for _ in 0..3 {
      (x, y) = rng.float32_pair()
      record = Record.under(vec2(x, y) * wall.size) else continue
      looking.jukebox.request(record, Deck.all[rng.below(5)], :viewer)
    }

    run_world(edit looking, 10s)
    drawn = vinyl_in(machinery.sketch_of(looking))
    for shape in drawn {
      for spread in [F32(0), 30, 100] {
        (x, y) = rng.float32_pair()
        point = shape.from + (vec2(x, y) - 0.5) * spread
        ridden = press_at(edit looking, point).map(record => {
          var alone = Sketch {}
          looking.discs.out[record].draw(edit alone)
          vinyl_in(alone)[0]
        })

        expect ridden == disc_seen_at(looking.camera.point_under(pixel_over(looking, point)), drawn)
      }
    }

    if press_at(edit looking, drawn[rng.below(drawn.size)].from) is some(record) {
      rings = machinery.sketch_of(looking).shapes.filter(shape => shape.style == :ring)
      expect rings.any(ring => ring.radius == 19 and ring.from == looking.discs.out[record].at)
    }
  }
}

test "it's the disc that was pressed, though it moves on before the button is let go" (ticks: u8) {
  set_time_limit(120s)
  var looking = open_world(:arches)
  for _ in 0..ticks { looking.step() }
  for _, disc in looking.discs.out {
    if disc.place is not :hand(_) { continue }
    var paused = copy looking, running = copy looking
    pressed = press_at(edit paused, disc.at) else panic("there's a disc there")
    ridden = press_at(edit running, disc.at, ticks: 15)
    expect ridden == if running.discs.out.has(pressed) { some(pressed) } else { none }
  }
}
