// Lays tracks along a line, whether it's the viewer's or a layout's. Rails can't cross, so the line
// breaks wherever it meets a rail, a turntable or itself, and goes on as another track beyond.
import shading { Vec2 }
import ./track { Track, point_spacing }
import ./wall

// The least distance between two rails, which leaves room for their carriages and a ledge.
pub const clearance = 52

const edge_margin = 22
const fewest_points = 12
const smoothing_passes = 40

pub fn tracks_along(line: [Vec2], existing: [Track]) -> List<Track> {
  var obstacles = existing.flat_map(other => other.points)
  var tracks = List<Track>(), run = List<Vec2>()
  path = evenly_spaced(smoothed(evenly_spaced(line)))
  for index, point in path {
    fits = wall.is_open_at(point, edge_margin)
      and is_clear_of(obstacles, point, clearance)
      and can_continue(run, point)
    if fits { run.push(point) }
    if fits and index < path.size - 1 { continue }

    if run.size >= fewest_points {
      obstacles.extend(run)
      tracks.push(Track { points: run })
    }

    run.clear()
  }

  tracks
}

// Whether all of a track that was laid before is still far enough from the others.
pub fn has_room_for(laid: Track, existing: [Track]) -> Bool {
  existing.all(other => laid.points.all(point => is_clear_of(other.points, point, clearance)))
}

fn is_clear_of(others: [Vec2], point: Vec2, distance: F32) -> Bool {
  others.all(other => (other - point).length_squared() >= distance * distance)
}

// A track can't bend so tightly that neighboring carriages would touch, or come back beside itself.
fn can_continue(run: [Vec2], point: Vec2) -> Bool {
  is_clear_of(run[..max(run.size - 4, 0)], point, 34)
    and is_clear_of(run[..max(run.size - 11, 0)], point, clearance)
}

fn evenly_spaced(line: [Vec2]) -> List<Vec2> {
  var tip = line.first() else return []
  var points: List<Vec2> = [tip]
  for corner in line {
    while (corner - tip).length() >= point_spacing {
      tip += (corner - tip).normalize_or_zero() * point_spacing
      points.push(tip)
    }
  }

  points
}

// Irons out the shake of a hand, and rounds off corners. The two ends stay where they are.
fn smoothed(take points: List<Vec2>) -> List<Vec2> {
  for _ in 0..smoothing_passes {
    for k in 1..points.size - 1 {
      points[k] = points[k].mix((points[k - 1] + points[k + 1]) / 2, 0.5)
    }
  }

  points
}
