// There are few enough gardens to try every rule on all of them.
import crc { crc32 }
import ./physics/aim { hand }
import ./rules/plane { Point, distance }

const link = 5.0

fn richest_in(garden: Garden, perch: Perch) -> Point {
  branches_in(garden, perch).max_by(branch => branch.worth)?.center else panic("it has no branches")
}

test "garden 1 has the original trees, and the rest have their branches in other places" {
  for perch in Perch.all {
    expect branches_in(1, perch) == perch.original_branches()
    kinds = perch.original_branches().map(branch => (branch.worth, branch.radius))
    for garden in 2..=100 {
      expect branches_in(garden, perch).map(branch => (branch.worth, branch.radius)) == kinds
    }
  }
}

test "branches are in the original twelve's box, 24 links apart, and farther if they're richer" {
  twelve = Perch.all.flat_map(perch => perch.original_branches()).map(branch => branch.center)
  for garden in 2..=100 {
    for perch in Perch.all {
      branches = branches_in(garden, perch)
      for i, branch in branches {
        at = branch.center
        expect twelve.any(other => other.x <= at.x) and twelve.any(other => other.x >= at.x)
        expect twelve.any(other => other.y <= at.y) and twelve.any(other => other.y >= at.y)
        expect branches[..i].all(other => distance(at, other.center) >= 24.0 * link)
        for poorer in branches.filter(other => other.worth < branch.worth) {
          expect distance(hand, at) > distance(hand, poorer.center)
        }
      }
    }
  }
}

test "each tree's richest branch is 12 links from where it was in the garden before" {
  for garden in 1..=100 {
    before = if garden == 1 { 100 } else { garden - 1 }
    for perch in Perch.all {
      expect distance(richest_in(garden, perch), richest_in(before, perch)) >= 12.0 * link
    }
  }
}

test "no tree is in two gardens, even with its branches nudged" {
  for perch in Perch.all {
    all = List.filled_by(100, i => branches_in(i + 1, perch))
    for i, tree in all {
      for other in all[..i] {
        expect tree.any(one => other.all(two => distance(one.center, two.center) >= 12.0 * link))
      }
    }
  }
}

// If this fails, put the branches back. People have sent links to them, and have games kept there.
test "no branch has moved since the gardens opened" {
  var places = ""
  for garden in 1..=100 {
    for branch in Perch.all.flat_map(perch => branches_in(garden, perch)) {
      places.add("{branch.center.x.to_fixed(3)},{branch.center.y.to_fixed(3)} ")
    }
  }

  expect crc32(0, places).hex(8) == "099c4aa1"
}

test "only a whole number from 1 to 100 names a garden" {
  for garden in 1..=100 { expect named("{garden}") == garden }
  for text in [
    "", "0", "101", "4.5", "-4", "+4", " 4", "4x", "oak", "1e1", "18446744073709551620",
  ] {
    expect named(text) is none
  }
}

test "a surprise can be any garden but the unwanted" {
  expect all_except([1, none, 50]) == List.filled_by(98, i => if i < 48 { i + 2 } else { i + 3 })
}
