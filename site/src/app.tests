import test_tabs { open_tab, wait }
import ./looking { draw, look_at, open_page }
import ./picture/arms { Pose }
import ./picture/palette
import ./rules/stops

with test_tabs

test "the wall is drawn as spines of many shades, even after the GPU is lost" {
  tab = open_page()
  tab.lose_gpu(missing_for: 1s)
  wait(3s)
  draw(tab)
  shades = List.filled_by(12, k => look_at(tab, vec2(21 + F32(k) * 2, 689)).brightest())
  expect Set.of(shades).size >= 6 and shades.all(shade => 20 < shade < 120)
}

test "a browser without WebGPU is told so" {
  expect open_tab("/").is_visible("This page needs WebGPU.")
}

test "rails, ledges and arms are drawn where the rules have them" {
  tab = open_page()
  wait(2s)
  draw(tab)
  var twin = World(:arches)
  for _ in 0..120 { twin.step() }

  rail = twin.jukebox.rails[1]
  pose = Pose(rail, 3)
  expect look_at(tab, rail.track.point_at(rail.home_of(3) + 400)).has_hue_of(pose.color)
  expect look_at(tab, pose.base - pose.heading * 10).has_hue_of(pose.color)
  expect look_at(tab, pose.elbow).has_hue_of(pose.color)
  expect look_at(tab, pose.base.mix(pose.elbow, 0.5)).has_hue_of(palette.ivory)

  junction = stops.ledge_point(twin.jukebox.routes.junctions[0].ledge)
  expect look_at(tab, junction + vec2(0, 12)).has_hue_of(palette.brass)
}
