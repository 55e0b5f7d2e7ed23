// Each side's points, and a line on what has just happened.
import browser
import ./play
import ./rules/scorecard { Side, tosses_per_round }
import ./summary { Summary }

var shown: HTMLElement? = none

// Whether it has more to show than the screen has room for.
var scrolls = false

pub fn scrolls_with_focus() -> Bool {
  @scrolls and @shown is some(board) and board.matches(":focus-within")
}

fn watch(board: HTMLElement) {
  @shown = board
  ResizeObserver(_ => @scrolls = board.scroll_height > board.client_height).observe(board)
}

pub view Scoreboard() {
  live has_summary = play.phase is :round_over | :game_over

  <section
    class="scoreboard"
    class.with-summary={@has_summary}
    class.scrolls={@scrolls}
    aria-label="Score"
    tabindex={if @scrolls { 0 } else { none }}
    on.mount={watch(element)}
  >
    <div class="standing">
      <div class="cards">
        for side in play.mode.sides() { <Card side={side}/> }
      </div>
      <p class="news" role="status">{play.news}</p>
    </div>
    if @has_summary { <Summary/> }
  </section>
}

view Card(side: Side) {
  <div class="side-card {side.name}" class.up={play.side_up == side}>
    <h2>{play.mode.name_of(side)}</h2>
    <p class="total">
      <b class="banked">"{play.banked.of(side)}"</b>
      if play.at_stake.of(side) > 0 {
        <span class="at-stake">"+{play.at_stake.of(side)} at stake"</span>
      }
    </p>
    <ol class="chips" aria-label="Snakes this round">
      for toss in 0..tosses_per_round if play.game.thrower_of(toss) == side { <Chip toss={toss}/> }
    </ol>
  </div>
}

view Chip(toss: Int) {
  if play.scores.get(toss) is some(score) {
    <li class="thrown" class.scoring={score.points() > 0}>"{score.points()}"</li>
  } else {
    <li aria-label="To come"></li>
  }
}
