// An arm that Undo brings back has its old place in the order, wherever the others have got to.
import shading { vec2 }
import ./helpers/jukeboxes { crews }
import ./helpers/worlds { open_world, plays_until_home, run_world, use_tool, with_the_long_rail }

test "the green arm comes back at the end of the inner arch, though two have gone past its spot" {
  var world = open_world(:arches)
  (first_order, stood) = (crews(world.jukebox), world.jukebox.rails[2].lineup.carriages[5])
  expect (world.jukebox.rails[2].carriage_point(5) - vec2(883, 578)).length() < 0.5
  use_tool(edit world, :erase, [vec2(883, 578)])
  run_world(edit world, 2s)
  expect world.jukebox.rails[2].lineup.notch_of(3) > stood.notch

  expect world.obey(:undo) is none
  expect crews(world.jukebox) == first_order and world.jukebox.rails[2].lineup.carriages[5] == stood
  for record, disc in world.discs.out {
    expect disc.at == world.jukebox.point_of(record) + disc.slip
    if disc.place is :hand(_) and disc.trail.last() is some(end) { expect end == disc.at }
  }

  _ = plays_until_home(edit world, world.jukebox.records.away.keys())
}

test "an arm comes back between its old neighbors, beside one that I've added in its place" {
  var world = with_the_long_rail()
  (stood, spot) =
    (world.jukebox.rails[0].lineup.carriages[1], world.jukebox.rails[0].carriage_point(1))
  use_tool(edit world, :erase, [spot])
  use_tool(edit world, :arm, [spot])
  use_tool(edit world, :brush, [vec2(150, 150), vec2(600, 150)])
  run_world(edit world, 10s)
  expect world.obey(:undo) is none
  expect crews(world.jukebox) is [[1, 2, 9, 3, 4, 5, 6, 7, 8]] | [[1, 9, 2, 3, 4, 5, 6, 7, 8]]
  expect world.jukebox.rails[0].lineup.carriages.has(stood)
}

test "each arm of Arches comes back in its first order, after a second, two or a minute" {
  set_time_limit(120s)
  var world = open_world(:arches)
  (first_order, rail) = (crews(world.jukebox), each(0..3))
  index = each(0..13)
  if index >= first_order[rail].size { return }
  stood = world.jukebox.rails[rail].lineup.carriages[index]
  use_tool(edit world, :erase, [world.jukebox.rails[rail].carriage_point(index)])
  expect not crews(world.jukebox)[rail].has(stood.arm)
  for time in [1s, 1s, 58s] {
    run_world(edit world, time)
    var undone = copy world
    _ = undone.obey(:undo)
    expect crews(undone.jukebox) == first_order
    expect undone.jukebox.rails[rail].lineup.carriages[index] == stood
  }
}
