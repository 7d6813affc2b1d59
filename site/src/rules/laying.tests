import shading { vec2 }
import ./lineup { gap }

fn level_track() -> Track { tracks_along([vec2(100, 300), vec2(900, 300)], [])[0] }

test "a straight line makes a straight track" {
  level = level_track()
  expect level.length() == 8000
  expect level.point_at(2040) == vec2(304, 300) and level.heading_at(8000) == vec2(1, 0)
  expect level.nearest(vec2(304, 270)) == track.Nearest { notch: 2040, distance: 30 }
  expect level.nearest(vec2(940, 330)) == track.Nearest { notch: 8000, distance: 50 }
}

test "a tap or a short flick makes no track" {
  expect tracks_along([], []).is_empty()
  expect tracks_along([vec2(300, 300)], []).is_empty()
  expect tracks_along([vec2(300, 300), vec2(360, 300)], []).is_empty()
}

test "a line breaks in two where it crosses a rail or a turntable" {
  expect tracks_along([vec2(400, 100), vec2(400, 500)], [level_track()]).size == 2
  expect tracks_along([vec2(420, 580), vec2(940, 580)], []).size == 2
}

test "a square corner is rounded, and doesn't break the track" {
  expect tracks_along([vec2(300, 150), vec2(600, 150), vec2(600, 450)], []).size == 1
}

test "a line that comes back beside itself stops a full clearance short" {
  lasso = [vec2(200, 300), vec2(700, 300), vec2(700, 150), vec2(400, 150), vec2(400, 295)]
  [laid] = tracks_along(lasso, []) else panic("a lasso is one track")
  expect 240 < laid.point_at(laid.length()).y <= 248
}

test "no scribble makes a place where two carriages could touch" (corners: List<(u8, u8)>) {
  scribble = corners[..min(corners.size, 8)].map(((x, y)) => vec2(F32(x) * 6 - 50, F32(y) * 3))
  tracks = tracks_along(scribble, [level_track()]) + [level_track()]
  var spots = List<(Int, Int, Vec2)>()
  for index, laid in tracks {
    for notch in 0..=laid.length() by 110 { spots.push((index, notch, laid.point_at(notch))) }
  }

  for (index, notch, point) in spots {
    others = spots.filter(spot => spot.0 != index or (spot.1 - notch).abs() >= gap)
    expect others.all(spot => (spot.2 - point).length() > 34)
    expect wall.is_open_at(point, 17)
  }
}
