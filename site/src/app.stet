import icons { Icon }
import ./controls { Controls }
import ./help { Help }
import ./keys
import ./new_game { NewGame }
import ./play
import ./rules/scorecard { round_count }
import ./saved
import ./scoreboard { Scoreboard }
import ./stage { Stage }

view Page() {
  var is_choosing_game = false
  var shows_help = false

  // The focus goes to Toss, so that Space tosses, and doesn't open the dialog again.
  fn close_dialog() {
    (@is_choosing_game, @shows_help) = (false, false)
    Window.focus("toss")
  }

  <main class="game light" on.keydown={keys.press(event)}>
    <header on.keydown={keys.keep_space(event)}>
      <hgroup>
        <h1>"Snakes over the Rungs"</h1>
        <p class="progress">
          <span class="garden">"Garden {play.garden}"</span>
          " · "
          <span class="round">
            "Round {play.round_number} of {round_count}"
            <span class="wide-only">" · {play.perch.title}"</span>
          </span>
        </p>
      </hgroup>
      <button class="ghost" aria-label="New game" on.click={@is_choosing_game = true}>
        <Icon name={icons.rotate_ccw}/><span class="wide-only">"New game"</span>
      </button>
      <button class="ghost" aria-label="How to play" on.click={@shows_help = true}>
        <Icon name={icons.circle_help}/><span class="wide-only">"How to play"</span>
      </button>
      <button
        class="ghost icon"
        aria-label="Sound"
        aria-pressed={not saved.is_muted}
        on.click={saved.toggle_sound()}
      >
        <Icon name={if saved.is_muted { icons.volume_x } else { icons.volume_2 }}/>
      </button>
    </header>
    <div class="stage"><Stage/><Scoreboard/></div>
    <Controls/>
    if @is_choosing_game {
      <NewGame offered={play.garden} on.close={close_dialog()}/>
    }
    if @shows_help { <Help on.close={close_dialog()}/> }
  </main>
}
