// The choice of who plays the next game.
import widgets/dialog
import ./mode { Mode }
import ./play
import ./saved

pub view NewGame(on.close) {
  <dialog.Dialog aria-label="New game" on.close={on.close()}>
    <h2>"New game"</h2>
    if play.is_under_way {
      <p class="muted">"Choosing one gives up the game that you’re playing."</p>
    }
    <div class="modes">
      for mode in Mode.all {
        <button
          aria-label={mode.title}
          on.click={
            play.start_game(mode)
            on.close()
          }
        >
          <b>{mode.title}</b>
          <small>{mode.blurb}</small>
          if saved.best_score(mode) is some(best) and best > 0 {
            <small class="best">"Your best is {best}."</small>
          }
        </button>
      }
    </div>
    <footer><button class="ghost" autofocus on.click={on.close()}>"Cancel"</button></footer>
  </dialog.Dialog>
}
