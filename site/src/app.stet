import ./controls { Controls }
import ./scoreboard { Scoreboard }
import ./stage { Stage }

view Page() {
  <main class="game light">
    <header><h1>"Snakes over the Rungs"</h1></header>
    <div class="stage"><Stage/><Scoreboard/></div>
    <Controls/>
  </main>
}
