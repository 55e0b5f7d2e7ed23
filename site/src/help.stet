import widgets/dialog
import widgets/shortcuts
import ./keys

pub view Help(on.close) {
  <dialog.Dialog aria-label="How to play" on.close={on.close()}>
    <h2 tabindex="-1" autofocus>"How to play"</h2>
    <p>
      <b>"Toss. "</b>
      "Drag on the garden to set the arc and the power, and let go. Set the tumble with its slider or the wheel. The ghosts show how the snake will turn, and it coils best if it meets a branch side on. Only the dark, numbered ends of the branches can catch it."
    </p>
    <p>
      <b>"Score. "</b>
      "A snake is worth the number on the branch that holds it up, even through other snakes, and one more for each complete coil once it’s still. On the lawn it’s worth nothing."
    </p>
    <p>
      <b>"Spoil. "</b>
      "A later snake can unwind an earlier one, knock it down, or hang from it by its jaws. Points are only banked after a round’s sixth snake, and there are three rounds."
    </p>
    <p>
      <b>"Gardens. "</b>
      "There are 100, each with its own trees and its own best scores. Pick one in New game, and send the page’s address to a friend to have them play the same."
    </p>
    <shortcuts.Sheet commands={keys.commands} class="wide-only"/>
    <footer><button class="primary" on.click={on.close()}>"Got it"</button></footer>
  </dialog.Dialog>
}
