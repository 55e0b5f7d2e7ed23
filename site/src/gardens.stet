// The hundred gardens. Each has garden 1's branches in other places, which gardens.txt lists.
// Links, best scores and kept games all go by a garden's number, so those places must never change.
import ./rules/perch { Branch, Perch }
import ./rules/plane { point }

pub const garden_count = 100
pub type Garden = Int where 1 <= it <= garden_count

// A line has a garden's number, from 2 up, and then the centers of each perch's branches, from the
// poorest to the richest.
const listing: Str = embed "gardens.txt"

// Each garden's three trees in turn. The build stops unless they're all there.
type Trees = List<List<Branch>> where it.size == 3 * garden_count

const trees: Trees = Perch.all.map(perch => perch.original_branches())
  + listing.lines().flat_map(line => Perch.all.map(perch => read_tree(line, perch)))

fn read_tree(line: Str, perch: Perch) -> List<Branch> {
  originals = perch.original_branches()
  centers = line.split('|').list()[Int(perch) + 1].words().list()
  List.filled_by(originals.size, i => {
    [x, y] =
      centers[i].split(',').list().filter_map(part => part.to_float()) else panic("it isn't x,y")
    Branch { ..originals[i], center: point(x, y) }
  })
}

pub fn branches_in(garden: Garden, perch: Perch) -> List<Branch> {
  trees[3 * (garden - 1) + Int(perch)]
}

pub fn after(garden: Garden) -> Garden {
  claim result == if garden == 100 { 1 } else { garden + 1 }

  garden % garden_count + 1
}

// Anything but the digits of a number from 1 to 100 names no garden.
pub fn named(text: Str) -> Garden? { Garden.of(try text.parse_digits(10)) }

pub fn all_except(unwanted: [Garden?]) -> List<Garden> {
  claim every garden in result { not unwanted.has(garden) }

  List<Garden>.filled_by(garden_count, i => i + 1).filter(garden => not unwanted.has(garden))
}
