// The layout of the corral, seen from above. Unsettled calves are in the yard in the middle, and
// each family has a pen beside it. The yard's center is at (0, 0).
import ../rules/names { CalfNumber }

const outer_radius = 190.0
const largest_pen = 50.0
const largest_spot = 15.0

// The room that's left between the calves and the fence.
const margin = 5.0

const full_turn = 6.283185307179586

pub data Circle { x: F64, y: F64, radius: F64 }
pub data Spot { key calf: CalfNumber, circle: Circle }
pub data Corral { yard: Circle, pens: List<Circle>, spots: List<Spot> }

// One of `count` places that are spread evenly on a circle round `center`, from the top left.
fn around(center: Circle, distance: F64, place: Int, count: Int, radius: F64) -> Circle {
  angle = full_turn * (F64(place) / F64(count) - 0.375)
  Circle { x: center.x + distance * angle.cos(), y: center.y + distance * angle.sin(), radius }
}

// The largest pens that fit side by side.
fn pen_radius(count: Int) -> F64 {
  spread = (full_turn / F64(2 * max(count, 2))).sin()
  min(largest_pen, outer_radius * spread / (1.0 + spread))
}

// One calf stands in the middle, with rings of 6, 12, 18 and so on round it.
fn rings_for(count: Int) -> Int {
  var rings = 0
  while 1 + 3 * rings * (rings + 1) < count { rings += 1 }
  rings
}

fn pack(calves: [CalfNumber], pen: Circle) -> List<Spot> {
  rings = rings_for(calves.size)
  room = min(largest_spot, max(pen.radius - margin, pen.radius / 2.0) / F64(2 * rings + 1))
  var spots = List<Spot>()
  for ring in 0..=rings {
    count = min(max(1, 6 * ring), calves.size - spots.size)
    for place in 0..count {
      circle = around(pen, 2.0 * room * F64(ring), place, count, radius: room * 0.94)
      spots.push(Spot { calf: calves[spots.size], circle })
    }
  }

  spots
}

// How far the fences reach from the center, across or up and down.
pub fn Corral.reach(self) -> F64 {
  var reach = @yard.radius
  for pen in @pens {
    reach = max(reach, max(pen.x.abs(), pen.y.abs()) + pen.radius)
  }

  reach
}

pub fn lay_out(unsettled: [CalfNumber], penned: [List<CalfNumber>]) -> Corral {
  radius = pen_radius(penned.size)
  yard = Circle { x: 0.0, y: 0.0, radius: outer_radius - 2.0 * radius }
  pens =
    List.filled_by(penned.size, i => around(yard, yard.radius + radius, i, penned.size, radius))

  var spots = pack(unsettled, yard)
  for i, pen in pens { spots.append(pack(penned[i], pen)) }

  // A calf keeps its place in the list, so that the page can show it walking to its pen.
  spots.sort_by(spot => spot.calf)
  Corral { yard, pens, spots }
}
