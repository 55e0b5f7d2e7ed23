// The choice of who plays the next game, and in which garden.
import widgets/dialog
import ./best_scores
import ./gardens { Garden, garden_count }
import ./mode { Mode }
import ./play

pub view NewGame(offered: Garden, on.close) {
  var typed: Text = "{offered}"
  live chosen = gardens.named(@typed.trim())

  fn surprise() {
    others = gardens.all_except([play.garden, @chosen])
    @typed = "{others[Random.below(others.size)]}"
  }

  fn start(mode: Mode) {
    garden = @chosen else return Window.focus("garden")
    play.start_game(mode, garden)
    on.close()
  }

  <dialog.Dialog class="new-game" aria-label="New game" on.close={on.close()}>
    <h2>"New game"</h2>
    if play.is_under_way {
      <p class="muted">"Choosing one gives up the game that you’re playing."</p>
    }
    <div class="picker">
      <label for="garden">"Garden"</label>
      <input
        id="garden"
        inputmode="numeric"
        autocomplete="off"
        aria-invalid={@chosen is none}
        aria-describedby="garden-problem"
        value={edit @typed}
      />
      <button on.click={surprise()}>"Surprise me"</button>
      <small id="garden-problem" class="danger" role="alert">
        if @chosen is none { "Pick a garden from 1 to {garden_count}." }
      </small>
    </div>
    <div class="modes">
      for mode in Mode.all {
        <button aria-label={mode.title} on.click={start(mode)}>
          <b>{mode.title}</b>
          <small>{mode.blurb}</small>
          if @chosen is some(garden) { <BestToBeat key={garden} garden={garden} mode={mode}/> }
        </button>
      }
    </div>
    <footer><button class="ghost" autofocus on.click={on.close()}>"Cancel"</button></footer>
  </dialog.Dialog>
}

view BestToBeat(garden: Garden, mode: Mode) {
  live kept = best_scores.kept_for(garden)

  if @kept.bests.of(mode) is some(best) and best > 0 {
    <small class="best">"Your best is {best}."</small>
  }
}
