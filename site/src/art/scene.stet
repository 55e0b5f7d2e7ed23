// Puts the whole picture together, from back to front.
import browser
import ../camera { Frame }
import ../game { Game }
import ./brush { Pen }
import ./scenery
import ./tree

pub fn draw(pen: Pen, frame: Frame, game: Game, seconds: F64) {
  brush.look_through(pen, frame)
  scenery.draw(pen, frame, game.perch, seconds)
  tree.draw_behind(pen, game.perch, seconds)
  for branch in game.yard.branches { tree.draw_rung(pen, branch) }
}
