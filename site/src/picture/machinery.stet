// Sketches all that stands in front of the wall, from back to front.
import ../rules/stops
import ../rules/wall { Deck }
import ../world { World }
import ./arms { Pose }
import ./cursor
import ./rails
import ./requests
import ./shapes { Sketch }
import ./turntables

pub fn sketch_of(world: World) -> Sketch {
  var sketch = Sketch {}
  jukebox = world.jukebox
  requests.draw(edit sketch, jukebox)
  for deck in Deck.all { turntables.draw_body(edit sketch, jukebox, deck) }
  for junction in jukebox.routes.junctions {
    rails.draw_junction(edit sketch, stops.ledge_point(junction.ledge))
  }

  for ledge in jukebox.ledges() { rails.draw_ledge(edit sketch, stops.ledge_point(ledge)) }
  for rail in jukebox.rails { rails.draw_rail(edit sketch, rail) }
  requests.draw_marks(edit sketch, jukebox)

  poses = jukebox.rails.flat_map(rail => List.filled_by(rail.arms.size, index => Pose(rail, index)))
  for pose in poses { pose.draw_carriage(edit sketch) }
  for _, disc in world.discs.out { disc.draw_trail(edit sketch) }

  // No limb hides the marks of mine.
  discs = world.discs.bottom_first().map(record => world.discs.out[record])
  for disc in discs { disc.draw(edit sketch) }
  for deck in Deck.all { turntables.draw_tonearm(edit sketch, jukebox, deck) }
  for pose in poses { pose.draw_limb(edit sketch) }
  for disc in discs {
    if disc.is_mine { sketch.mark(disc.at, disc.mark_radius()) }
  }

  if world.followed is some(record) {
    cursor.draw_followed(edit sketch, jukebox, world.discs, record)
  }

  cursor.draw(edit sketch, world.toolbox, jukebox)
  sketch
}
