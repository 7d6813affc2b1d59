import shading { Vec2, vec2 }
import ./jukebox { Erasure, Jukebox, ticks_per_second }
import ./routes { Berth }
import ./stops

fn run(edit jukebox: Jukebox, seconds: Int) {
  for _ in 0..seconds * ticks_per_second { jukebox.step() }
}

fn lay_level(edit jukebox: Jukebox, y: F32, from: F32 = 100) {
  expect jukebox.lay_rails([vec2(from, y), vec2(1250, y)])
}

fn with_level_rails(heights: [F32]) -> Jukebox {
  var jukebox = Jukebox(:bare)
  for y in heights { lay_level(edit jukebox, y) }
  jukebox
}

fn erase_arm(edit jukebox: Jukebox, rail: Int, index: Int) -> Erasure {
  before = jukebox
  jukebox.remove_arm(rail, index)
  Erasure.between(before, jukebox) else panic("that took an arm")
}

fn erase_rails(edit jukebox: Jukebox, rails: [Int]) -> Erasure {
  before = jukebox
  for rail in rails.reversed() { jukebox.remove_rail(rail) }
  Erasure.between(before, jukebox) else panic("that took a rail")
}

fn crews(jukebox: Jukebox) -> List<Int> { jukebox.rails.map(rail => rail.arms.size) }

fn junction_points(jukebox: Jukebox) -> List<Vec2> {
  jukebox.routes.junctions.map(junction => stops.ledge_point(junction.ledge))
}

test "an arm comes back where it stood, though another has taken that spot" {
  var jukebox = with_level_rails([200])
  stood = jukebox.rails[0].lineup.carriages[3]
  erasure = erase_arm(edit jukebox, 0, 3)
  run(edit jukebox, 10)
  expect jukebox.add_arm(Berth { rail: 0, notch: stood.notch })

  others = jukebox.rails[0].arms.map(arm => arm.id)
  expect jukebox.undo(erasure) is none
  expect jukebox.rails[0].lineup.carriages.has(stood)
  expect jukebox.rails[0].arms.map(arm => arm.id).filter(id => id != stood.arm) == others
}

test "an arm stays away if its rail has been filled since" {
  var jukebox = with_level_rails([200])
  erasure = erase_arm(edit jukebox, 0, 3)
  while jukebox.add_arm(Berth { rail: 0, notch: 0 }) {}
  lineup = jukebox.rails[0].lineup
  expect jukebox.undo(erasure) == :arm
  expect jukebox.rails[0].lineup == lineup and lineup.carriages.size == 14
}

test "a rail that comes back is joined to a newer one, as any two that near would be" {
  var jukebox = with_level_rails([200])
  erasure = erase_rails(edit jukebox, [0])
  lay_level(edit jukebox, 350)
  expect jukebox.undo(erasure) is none
  expect crews(jukebox) == [8, 8] and jukebox.ledges() == with_level_rails([200, 350]).ledges()
  expect junction_points(jukebox).map(point => point.y) == [275, 275, 275, 275, 275]
}

test "a rail stays away if a newer one crosses it, lies on it or runs too close, and others return" {
  var jukebox = with_level_rails([200, 400])
  lower = jukebox.rails[1]
  erasure = erase_rails(edit jukebox, [0, 1])
  (from, to) = each(
    (vec2(675, 100), vec2(675, 300)),
    (vec2(100, 200), vec2(1250, 200)),
    (vec2(100, 251), vec2(1250, 251)),
  )
  expect jukebox.lay_rails([from, to])
  newer = jukebox.rails[0]
  expect jukebox.undo(erasure) == :rail
  expect jukebox.rails == [lower, newer]
}

test "a rail comes back as near to a newer one as it could be drawn" {
  var jukebox = with_level_rails([200])
  erasure = erase_rails(edit jukebox, [0])
  lay_level(edit jukebox, 252)
  expect jukebox.undo(erasure) is none and crews(jukebox) == [8, 8]
}

test "the ledges that joined a rail come back, where drawing it afresh would put them elsewhere" {
  // A short rail was in the way when the two were joined.
  var jukebox = with_level_rails([200])
  expect jukebox.lay_rails([vec2(60, 300), vec2(160, 300)])
  lay_level(edit jukebox, 400)
  jukebox.remove_rail(1)
  joined = junction_points(jukebox)
  expect joined != junction_points(with_level_rails([200, 400]))

  erasure = erase_rails(edit jukebox, [each(0, 1)])
  if each(true, false) { expect jukebox.lay_rails([vec2(620, 670), vec2(730, 670)]) }
  expect jukebox.undo(erasure) is none and junction_points(jukebox) == joined
}

test "the ledges that were built across a rail's place go when it comes back" {
  var jukebox = with_level_rails([200, 300, 400])
  ledges = jukebox.ledges()
  erasure = erase_rails(edit jukebox, [1])
  expect junction_points(jukebox).any(point => point.y == 300)
  expect jukebox.undo(erasure) is none and jukebox.ledges() == ledges
}
