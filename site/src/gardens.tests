// There are few enough gardens to try every rule on all of them.
import crc { crc32 }
import ./physics/aim { Aim, Degrees, hand }
import ./physics/yard { Yard }
import ./rival { side_on_through }
import ./rules/coils { complete_coils }
import ./rules/plane { Point, distance }
import ./toss_helpers { toss_to_rest }

const link = 5.0

fn richest_in(garden: Garden, perch: Perch) -> Point {
  branches_in(garden, perch).max_by(branch => branch.worth)?.center else panic("it has no branches")
}

test "garden 1 has the original trees, and the rest have their branches in other places" {
  for perch in Perch.all {
    expect branches_in(1, perch) == perch.original_branches()
    kinds = perch.original_branches().map(branch => (branch.worth, branch.radius))
    for garden in 2..=100 {
      expect branches_in(garden, perch).map(branch => (branch.worth, branch.radius)) == kinds
    }
  }
}

test "branches are in the original twelve's box, 24 links apart, and farther if they're richer" {
  twelve = Perch.all.flat_map(perch => perch.original_branches()).map(branch => branch.center)
  for garden in 2..=100 {
    for perch in Perch.all {
      branches = branches_in(garden, perch)
      for i, branch in branches {
        at = branch.center
        expect twelve.any(other => other.x <= at.x) and twelve.any(other => other.x >= at.x)
        expect twelve.any(other => other.y <= at.y) and twelve.any(other => other.y >= at.y)
        expect branches[..i].all(other => distance(at, other.center) >= 24.0 * link)
        for poorer in branches.filter(other => other.worth < branch.worth) {
          expect distance(hand, at) > distance(hand, poorer.center)
        }
      }
    }
  }
}

test "each tree's richest branch is 12 links from where it was in the garden before" {
  for garden in 1..=100 {
    before = if garden == 1 { 100 } else { garden - 1 }
    for perch in Perch.all {
      expect distance(richest_in(garden, perch), richest_in(before, perch)) >= 12.0 * link
    }
  }
}

test "no tree is in two gardens, even with its branches nudged" {
  for perch in Perch.all {
    all = List.filled_by(100, i => branches_in(i + 1, perch))
    for i, tree in all {
      for other in all[..i] {
        expect tree.any(one => other.all(two => distance(one.center, two.center) >= 12.0 * link))
      }
    }
  }
}

fn wins(aim: Aim, branches: [Branch], target: Size) -> Bool {
  var yard = Yard(branches)
  toss_to_rest(edit yard, aim)
  yard.scores[0].branch == target
    and complete_coils(yard.snakes[0].body.beads, [branches[target]]) > 0
}

// Tries arcs through the branch, side on at first, and then with other tumbles.
fn can_be_won(branches: [Branch], target: Size) -> Bool {
  angles: List<Degrees> = [48, 60, 36, 66, 54, 42, 30, 70]
  [0, -2, 2, -4, 4, -8, 8, -12, 12].any(more => angles.any(degrees => {
    aim = side_on_through(branches[target], degrees)
    wins(Aim { ..aim, tumble: min(aim.tumble + more, 24) }, branches, target)
  }))
}

test "every branch of each empty tree in every garden can be won" {
  set_time_limit(300s)
  perch = each(Perch.all)
  for garden in 1..=100 {
    branches = branches_in(garden, perch)
    for target in 0..branches.size { expect can_be_won(branches, target) }
  }
}

// If this fails, put the branches back. People have sent links to them, and have games kept there.
test "no branch has moved since the gardens opened" {
  var places = ""
  for garden in 1..=100 {
    for branch in Perch.all.flat_map(perch => branches_in(garden, perch)) {
      places.add("{branch.center.x.to_fixed(3)},{branch.center.y.to_fixed(3)} ")
    }
  }

  expect crc32(0, places).hex(8) == "099c4aa1"
}

test "only a whole number from 1 to 100 names a garden" {
  for garden in 1..=100 { expect named("{garden}") == garden }
  for text in [
    "", "0", "101", "4.5", "-4", "+4", " 4", "4x", "oak", "1e1", "18446744073709551620",
  ] {
    expect named(text) is none
  }
}

test "a surprise can be any garden but the unwanted" {
  expect all_except([1, none, 50]) == List.filled_by(98, i => if i < 48 { i + 2 } else { i + 3 })
}
