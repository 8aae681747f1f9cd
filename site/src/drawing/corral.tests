type Count = Int where 0 <= it <= 70
type Pens = Int where 0 <= it <= 30

const rounding = 0.001

fn distance(a: Circle, b: Circle) -> F64 {
  ((a.x - b.x) * (a.x - b.x) + (a.y - b.y) * (a.y - b.y)).sqrt()
}

fn are_apart(circles: [Circle]) -> Bool {
  for i, a in circles {
    if circles[..i].any(b => distance(a, b) + rounding < a.radius + b.radius) { return false }
  }

  true
}

test "each calf stands inside its own fence, and nothing overlaps" (unsettled: Count, pens: Pens) {
  in_yard: List<CalfNumber> = List.filled_by(unsettled, i => i + 1)
  penned: List<List<CalfNumber>> =
    List.filled_by(pens, pen => List.filled_by(pen % 9, i => 100 * (pen + 1) + i))
  corral = lay_out(in_yard, penned)
  fences = [corral.yard] + corral.pens

  expect corral.spots.size == unsettled + penned.sum(calves => calves.size)
  expect are_apart(fences) and are_apart(corral.spots.map(spot => spot.circle))
  for spot in corral.spots {
    fence = fences[spot.calf / 100]
    expect distance(spot.circle, fence) + spot.circle.radius < fence.radius
  }
}
