// The card that ends a round, or the game. It isn't a dialog, since the perch should stay in sight.
import ./best_scores
import ./gardens
import ./keys
import ./play
import ./report
import ./rules/perch { Perch }
import ./rules/scorecard { Tally }

pub view Summary() {
  live is_last = play.phase == :game_over

  <section class="summary" aria-label="Summary" on.keydown={keys.press_in(:summary, event)}>
    <h2>
      if @is_last {
        {report.of_game(play.mode, play.banked)}
      } else {
        "Round {play.round_number} is banked"
      }
    </h2>
    <ol>
      for i, tally in play.rounds key i { <Round perch={Perch.all[i]} tally={tally}/> }
    </ol>
    if @is_last {
      <FinalBest key={play.garden}/>
      <div class="choices">
        <button class="primary" autofocus on.click={play.start_game(play.mode, play.garden)}>
          "Play again"
        </button>
        <button on.click={play.start_game(play.mode, gardens.after(play.garden))}>
          "Next garden"
        </button>
      </div>
    } else {
      <button class="primary" autofocus on.click={play.start_next_round()}>"Next round"</button>
    }
  </section>
}

// This game's score counts here even if the browser couldn't save it.
view FinalBest() {
  live kept = best_scores.kept_for(play.garden)

  if @kept.bests.after(play.mode, play.banked.gold).of(play.mode) is some(best) {
    <p class="best">"Your best is {best}."</p>
  }
}

view Round(perch: Perch, tally: Tally) {
  <li>
    <span class="perch">{perch.title}</span>
    for side in play.mode.sides() {
      <b class="points {side.name}">
        <span class="sr-only">"{play.mode.name_of(side)} "</span>"{tally.of(side)}"
      </b>
    }
  </li>
}
