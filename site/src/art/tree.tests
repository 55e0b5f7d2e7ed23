import ../gardens { branches_in }
import ../rules/plane { distance }

// A shape is a row of discs, each with its center and its radius.
type Shape = List<(Point, F64)>

fn limb(curve: Curve, first_radius: F64, last_radius: F64) -> Shape {
  List.filled_by(21, i => {
    share = F64(i) / 20.0
    (curve.at(share), first_radius + (last_radius - first_radius) * share)
  })
}

fn bough(perch: Perch, branch: Branch) -> Shape {
  limb(bough_of(trunk_of(perch), branch), 11.0, branch.radius)
}

fn rung(branch: Branch) -> Shape {
  List.filled_by(
    9,
    i => (branch.center + nearer * rung_reach * F64(i - 4) / 4.0, branch.radius + 0.8),
  )
}

fn sign(branch: Branch, scale: F64) -> Shape { [(sign_center(branch, scale), sign_radius * scale)] }

fn are_apart(one: Shape, other: Shape) -> Bool {
  one.all(a => other.all(b => distance(a.0, b.0) > a.1 + b.1))
}

// Numbers are at their largest on a phone. In garden 1, a few graze the bough of another branch.
test "no number hides another number or branch, or in a new garden even a bough" {
  (perch, scale) = (each(Perch.all), each(1.0, 1.8))
  for garden in 1..=100 {
    branches = branches_in(garden, perch)
    for branch in branches {
      for other in branches.filter(it => it != branch) {
        expect are_apart(sign(branch, scale), sign(other, scale) + rung(other))
        expect garden == 1 or are_apart(sign(branch, scale), bough(perch, other))
      }
    }
  }
}

test "each bough of a new garden runs from the trunk to its own branch, and behind no other" {
  perch = each(Perch.all)
  trunk = limb(trunk_of(perch), 23.0, 2.5)
  for garden in 2..=100 {
    branches = branches_in(garden, perch)
    for branch in branches {
      wood = bough(perch, branch)
      expect not are_apart([(wood[0].0, 5.0)], trunk) and not are_apart([wood[20]], rung(branch))

      // A branch that crossed the trunk would close a loop with its bough, like a jug's handle.
      expect are_apart(rung(branch), trunk)
      for other in branches.filter(it => it != branch) { expect are_apart(wood, rung(other)) }
    }
  }
}
