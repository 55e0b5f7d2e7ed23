// Robin's turn on the page. rival.stet chooses the toss.
import ./aims { first_aim }
import ./history
import ./play
import ./rival

// This is long enough for the last toss to be read about.
const time_to_aim = 3s

// The toss that Robin is lining up, which is shown meanwhile.
pub var aim = first_aim

task aim_and_toss {
  run while play.is_rivals_turn and not history.is_out_of_date

  chosen = rival.next_aim(play.game, play.rivals_seed)
  @aim = chosen
  await sleep(time_to_aim)
  play.launch(chosen)
}
