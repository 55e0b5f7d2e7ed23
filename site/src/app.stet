import icons { Icon }
import ./best_scores
import ./controls { Controls }
import ./first_save
import ./gardens { Garden }
import ./help { Help }
import ./history
import ./keys
import ./link
import ./new_game { NewGame }
import ./play
import ./rules/scorecard { round_count }
import ./scoreboard { Scoreboard }
import ./stage { Stage }

view Page() {
  // While New game is open, this is the garden that it opened with.
  var offered: Garden? = none
  var shows_help = false

  task arrive {
    linked = link.garden_named()
    play.restore_game(linked)
    if linked != play.garden { @offered = linked }
  }

  // The focus goes to Toss, so that Space tosses, and doesn't open the dialog again.
  fn close_dialog() {
    (@offered, @shows_help) = (none, false)
    Window.focus("toss")
  }

  if history.is_out_of_date { return }

  <main class="game light" on.keydown={keys.press(event)}>
    <header on.keydown={keys.press_in(:header, event)}>
      <hgroup>
        <h1>"Snakes over the Rungs"</h1>
        <p class="progress">
          <span class="garden">"Garden {play.garden}"</span>
          " · "
          <span class="round">
            "Round {play.round_number} of {round_count}"
            <span class="wide-only">" · {play.perch.title}"</span>
          </span>
        </p>
      </hgroup>
      <button class="ghost" aria-label="New game" on.click={@offered = play.garden}>
        <Icon name={icons.rotate_ccw}/><span class="wide-only">"New game"</span>
      </button>
      <button class="ghost" aria-label="How to play" on.click={@shows_help = true}>
        <Icon name={icons.circle_help}/><span class="wide-only">"How to play"</span>
      </button>
      <button
        class="ghost icon"
        aria-label="Sound"
        aria-pressed={not first_save.is_muted}
        on.click={first_save.toggle_sound()}
      >
        <Icon name={if first_save.is_muted { icons.volume_x } else { icons.volume_2 }}/>
      </button>
    </header>
    <div class="stage"><Stage/><Scoreboard/></div>
    <Controls/>
    if play.phase == :game_over {
      <best_scores.Recorder
        key={play.garden}
        garden={play.garden}
        mode={play.mode}
        score={play.banked.gold}
      />
    }
    if @offered is some(offered) {
      <NewGame offered={offered} on.close={close_dialog()}/>
    }
    if @shows_help { <Help on.close={close_dialog()}/> }
  </main>
}
