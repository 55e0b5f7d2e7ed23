import icons { Icon }
import ./controls { Controls }
import ./new_game { NewGame }
import ./play
import ./scoreboard { Scoreboard }
import ./scorecard { round_count }
import ./stage { Stage }

view Page() {
  var is_choosing_game = false

  <main class="game light">
    <header>
      <h1>"Snakes over the Rungs"</h1>
      <p class="round">
        "Round {play.round_number} of {round_count}"
        <span class="wide-only">" · {play.perch.title}"</span>
      </p>
      <button class="ghost" aria-label="New game" on.click={@is_choosing_game = true}>
        <Icon name={icons.rotate_ccw}/><span class="wide-only">"New game"</span>
      </button>
    </header>
    <div class="stage"><Stage/><Scoreboard/></div>
    <Controls/>
    if @is_choosing_game { <NewGame on.close={@is_choosing_game = false}/> }
  </main>
}
