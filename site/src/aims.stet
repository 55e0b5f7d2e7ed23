// Each side keeps its own aim, to improve on at its next turn.
import ./physics/aim { Aim }
import ./rules/scorecard { Side }

// This one coils round the lowest branch in garden 1, so that a first toss shows what's possible.
pub const first_aim = Aim { degrees: 45, power: 26, tumble: 8 }

pub data SideAim {
  // What the sliders show at this side's turn.
  next: Aim = first_aim,

  // Its last toss of the game, which a reload puts the sliders back to.
  tossed: Aim = first_aim,

  // Its last toss at this perch, which is drawn as a trail.
  trail: Aim? = none,
}

pub type Aims { sides: [SideAim; 2] }

pub fn Aims.new() -> Aims { Aims { sides: [SideAim {}; 2] } }

pub fn Aims.of(self, side: Side) -> SideAim { @sides[Int(side)] }

pub fn Aims.set(edit self, side: Side, next: Aim) { @sides[Int(side)].next = next }

pub fn Aims.note_toss(edit self, side: Side) {
  edit own = @sides[Int(side)]
  (own.tossed, own.trail) = (own.next, own.next)
}

pub fn Aims.clear_trails(edit self) {
  for edit own in @sides { own.trail = none }
}

// A checkpoint keeps these two, with Gold's first in each.
pub fn Aims.tossed(self) -> [Aim; 2] { [@of(:gold).tossed, @of(:berry).tossed] }
pub fn Aims.trails(self) -> [Aim?; 2] { [@of(:gold).trail, @of(:berry).trail] }

pub fn Aims.restored(tossed: [Aim; 2], trails: [Aim?; 2]) -> Aims {
  var aims = Aims()
  for i, edit own in aims.sides {
    own = SideAim { next: tossed[i], tossed: tossed[i], trail: trails[i] }
  }

  aims
}
