// The game that's being played, and what the players can do to it. Its vars are what a checkpoint
// keeps.
import ./aims { Aims }
import ./checkpoint { Checkpoint }
import ./flight
import ./game { Game }
import ./gardens { Garden }
import ./kept_game
import ./link
import ./mode { Mode }
import ./physics/aim { Aim }
import ./report
import ./rules/coils { worths_coiled_on }
import ./rules/scorecard { Side }
import ./rules/scoring { Score }
import ./sound

const first_news =
  "Drag anywhere and let go to toss. Meet a branch side on, and the snake will coil."

pub var mode = Mode.rival
pub var game = Game(false, 1)
pub var news: Text = first_news
var side_aims = Aims()

// Robin's luck for the whole game.
pub var rivals_seed = new_seed()

pub live phase = @game.phase
pub live garden = @game.garden
pub live perch = @game.perch
pub live round_number = @game.round_number()
pub live rounds = @game.card.rounds
pub live scores = @game.yard.scores
pub live banked = @game.card.banked()
pub live at_stake = @game.at_stake()

// The side that's aiming, or whose snake is still moving.
pub live side_up: Side? = match @phase {
  :aiming => @game.next_thrower()
  :moving => @game.throwers.last()
  :round_over | :game_over => none
}

pub live is_under_way =
  @phase != :game_over and (@round_number > 1 or not @game.throwers.is_empty())

pub live is_rivals_turn = @mode == :rival and @phase == :aiming and @side_up == :berry
pub live is_players_turn = @phase == :aiming and not @is_rivals_turn
pub live has_just_tossed = pause_after_toss.running
pub live can_toss = @is_players_turn and not @has_just_tossed

// The side that the sliders belong to, which is never Robin's.
pub live aimer: Side = if @mode == :friends { @game.next_thrower() } else { :gold }
pub live aim = @side_aims.of(@aimer).next
pub live trail = @side_aims.of(@aimer).trail

fn new_seed() -> u32 { u32(Random.below(1_000_000_000)) }

// A kept game goes on in its own garden, so a link alone never loses one.
pub fn restore_game(linked: Garden?) {
  @game = Game(false, linked else 1)
  match kept_game.find() {
    :nothing => {}
    :damaged => @news = "The last game couldn’t be restored, so this is a new one."
    :game(kept) => {
      (@mode, @rivals_seed, @game, @news) = (kept.mode, kept.rivals_seed, kept.game, kept.news)
      @side_aims = Aims.restored(kept.tossed_aims, kept.trails)

      // The physics has no chance in it, so this ends as it would have.
      if kept.toss is some(chosen) { fly(chosen) }
    }
  }

  link.show(@garden)
}

fn checkpoint_now(toss: Aim? = none) -> Checkpoint {
  Checkpoint {
    mode: @mode,
    rivals_seed: @rivals_seed,
    game: @game,
    toss,
    news: @news,
    tossed_aims: @side_aims.tossed(),
    trails: @side_aims.trails(),
  }
}

pub fn start_game(chosen: Mode, place: Garden) {
  @mode = chosen
  @rivals_seed = new_seed()
  @game = Game(chosen == :solo, place)
  @side_aims = Aims()
  @news = first_news
  kept_game.replace_with(checkpoint_now())
  link.show(place)
}

pub fn start_next_round() {
  if @phase != :round_over { return }
  @game.start_next_round()
  @side_aims.clear_trails()
  @news = "{@mode.possessive_of(@game.next_thrower())} toss opens round {@round_number}."
  kept_game.replace_with(checkpoint_now())
}

// The next toss can be aimed while the last is still settling.
pub fn set_aim(chosen: Aim) { @side_aims.set(@aimer, chosen) }

pub fn nudge_aim(degrees: Int = 0, power: Int = 0, tumble: Int = 0) {
  set_aim(@aim.nudged(degrees: degrees, power: power, tumble: tumble))
}

pub fn toss() {
  if not @can_toss { return }
  @side_aims.note_toss(@aimer)
  launch(@aim)
}

// A toss counts once it leaves the hand, so it's kept before anyone can see how it goes.
pub fn launch(chosen: Aim) {
  kept_game.replace_with(checkpoint_now(toss: chosen))
  fly(chosen)
  sound.play(:whoosh)
}

fn fly(chosen: Aim) {
  @game.toss(chosen)
  @news = ""
  flight.begin(@game)
  pause_after_toss()
}

// A miss can be called before the second half of a slow double click, which mustn't toss again.
action pause_after_toss() {
  restart if running

  await sleep(750ms)
}

// Moves the game on by some real seconds.
pub fn advance(seconds: F64) {
  if @phase != :moving { return }
  scores_before = copy @game.yard.scores
  flight.show_frame(edit @game, seconds)
  if @phase != :moving { end_toss(scores_before) }
}

fn end_toss(scores_before: [Score]) {
  latest = @game.yard.snakes[scores_before.size]
  coiled_on = worths_coiled_on(latest.body.beads, @game.yard.branches)
  @news = report.of_toss(@mode, @game.throwers, scores_before, @scores, coiled_on)
  change = @scores.sum(score => score.points()) - scores_before.sum(score => score.points())
  if change != 0 {
    sound.play(if change > 0 { :gain } else { :loss })
  }

  kept_game.update(checkpoint_now())
}
