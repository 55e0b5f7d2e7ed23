// Puts the whole picture together, from back to front.
import browser
import ../game { Game }
import ../physics/aim { Aim, held_pose }
import ../rules/body { is_unstretched }
import ../rules/perch { Branch }
import ../rules/plane { Point, distance, point }
import ./brush { Pen }
import ./camera { Frame }
import ./depth { nearer, poses_seen }
import ./guide
import ./scenery
import ./snake_art { Figure }
import ./tags { Tag }
import ./thrower
import ./tree

// The toss that a player is lining up, and their last one at this perch.
pub data Aiming { aim: Aim, trail: Aim? }

pub fn draw(pen: Pen, frame: Frame, game: Game, placed: [Tag], aiming: Aiming?, seconds: F64) {
  brush.look_through(pen, frame)
  scenery.draw(pen, frame, game.perch, seconds)
  tree.draw_behind(pen, game.perch, game.yard.branches, seconds)
  for branch in game.yard.branches { tree.draw_sign(pen, branch, frame.label_scale()) }
  if aiming?.trail is some(aim) { guide.draw_trail(pen, aim) }
  if aiming?.aim is some(aim) { guide.draw(pen, aim, game.next_thrower()) }
  draw_thrower(pen, game)
  draw_snakes_and_rungs(pen, game, figures_of(game))
  tags.draw(pen, placed, frame.label_scale())
}

pub fn tags_of(game: Game, scale: F64) -> List<Tag> {
  if not game.yard.is_at_rest() { return [] }
  tags.tags_for(figures_of(game), game.yard.scores, game.yard.branches, scale)
}

fn draw_thrower(pen: Pen, game: Game) {
  if game.phase == :aiming {
    thrower.draw(pen, game.next_thrower(), 0.0)
    Figure { beads: held_pose, side: game.next_thrower() }.draw(pen, _ => true)
  } else if game.throwers.last() is some(side) {
    thrower.draw(pen, side, min(game.yard.seconds_since_toss() * 2.0, 1.0))
  }
}

// Half of each coil is hidden by its rung, so the other half is drawn again over the rung.
fn draw_snakes_and_rungs(pen: Pen, game: Game, figures: [Figure]) {
  (snakes, branches) = (game.yard.snakes, game.yard.branches)
  for figure in figures { draw_shadow(pen, figure.beads) }
  for figure in figures { figure.draw(pen, _ => true) }
  for branch in branches { tree.draw_rung(pen, branch) }
  for i, figure in figures {
    beads = snakes[i].body.beads
    figure.draw(pen, bead => branches.any(branch => is_before_rung(beads[bead], branch)))
  }
}

fn is_before_rung(bead: Point, branch: Branch) -> Bool {
  distance(bead, branch.center) < 40.0 and (bead - branch.center).dot(nearer) < 2.0
}

fn is_behind_rung(bead: Point, branch: Branch) -> Bool {
  distance(bead, branch.center) < 11.0 and not is_before_rung(bead, branch)
}

fn figures_of(game: Game) -> List<Figure> {
  claim every figure in result { is_unstretched(figure.beads) }

  snakes = game.yard.snakes
  seen = poses_seen(snakes, game.yard.branches)
  List.filled_by(snakes.size, i => {
    prey = snakes[i].bite.map(bitten => seen[bitten.snake][bitten.bead])
    shaded = snakes[i].body.beads.map(
      bead => game.yard.branches.any(branch => is_behind_rung(bead, branch))
    )
    Figure { beads: seen[i], side: game.throwers[i], prey, shaded }
  })
}

fn draw_shadow(pen: Pen, beads: [Point]) {
  brush.line(pen, beads.map(bead => point(bead.x, -1.5)), 6.0, "#3d521c24")
}
