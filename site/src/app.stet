import ./controls { Controls }
import ./play
import ./scoreboard { Scoreboard }
import ./scorecard { round_count }
import ./stage { Stage }

view Page() {
  <main class="game light">
    <header>
      <h1>"Snakes over the Rungs"</h1>
      <p class="round">
        "Round {play.round_number} of {round_count}"
        <span class="wide-only">" · {play.perch.title}"</span>
      </p>
    </header>
    <div class="stage"><Stage/><Scoreboard/></div>
    <Controls/>
  </main>
}
