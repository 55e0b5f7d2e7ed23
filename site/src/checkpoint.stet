// A game as it's kept between visits. It has where the snakes lie, and not the tosses that put them
// there, since flying a whole game again takes a browser ten seconds.
import crc { crc32 }
import json { Json }
import ./game { Game }
import ./gardens { branches_in }
import ./mode { Mode }
import ./physics/aim { Aim }
import ./physics/snake { Snake }
import ./rules/body { bead_count }
import ./rules/perch { Branch, Perch }
import ./rules/scorecard { Tally, tosses_per_round }

// Pulled tight round the thinnest branch, a snake is long enough for five and a half turns.
const most_coils = 5

pub data Checkpoint {
  mode: Mode,
  rivals_seed: u32,

  // The game as it last stood still, and any toss that has left the hand since.
  game: Game,
  toss: Aim? = none,
  news: Text,

  // Each side's last toss of the game, and of this round. An aim that wasn't tossed isn't kept.
  tossed_aims: [Aim; 2],
  trails: [Aim?; 2] = [none, none],
}

Checkpoint is Json {
  is_saved = true
  tossed_aims as "aims"
  trails as "last_tosses"
}

pub fn write(checkpoint: Checkpoint) -> Text { with_checksum(json.encode(checkpoint)) }

// The checksum shows that the page wrote this text. Reading it also tests every claim of a Game and
// its parts, so even one that's forged keeps the rules.
pub fn read(text: Str) -> Checkpoint? {
  claim if result is some(checkpoint) { checkpoint.is_playable() }

  body = try text.cut(' ').1
  if with_checksum(body) != text { return none }
  checkpoint = try json.try_decode<Checkpoint>(body)
  if checkpoint.is_playable() { checkpoint } else { none }
}

fn with_checksum(body: Str) -> Text { "{crc32(0, body).hex(8)} {body}" }

// What a game needs besides its types' claims.
fn Checkpoint.is_playable(self) -> Bool {
  card = @game.card
  @game.phase != :moving
    and (@toss is none or @game.phase == :aiming)
    and card.is_solo == (@mode == :solo)
    and @game.yard.snakes.all(has_every_bead)
    and (every i, round in card.rounds {
      is_within_reach(round, branches_in(@game.garden, Perch.all[i]))
    })
    and card.banked().leader() != card.starter.other()
}

fn is_within_reach(round: Tally, branches: [Branch]) -> Bool {
  branches.any(branch => round.gold <= tosses_per_round * (branch.worth + most_coils) - round.berry)
}

fn has_every_bead(snake: Snake) -> Bool {
  snake.rope.beads.size == bead_count and (snake.bite?.bead else 0) < bead_count
}
