// One round's snakes on one perch. The yard runs the physics from a toss until everything is still,
// and then scores every snake afresh.
import json { Json }
import ../rules/body { staying_put_is_safe }
import ../rules/coils { complete_coils }
import ../rules/holders { Lifts, holders_of }
import ../rules/perch { Branch }
import ../rules/plane { Point }
import ../rules/scoring { Holder, Resting, Score }
import ./aim { Aim }
import ./jaws
import ./landing { Landing }
import ./rope { step_seconds }
import ./snake { Snake, Snapshot, at_most_woken, moved_safely, one_was_thrown, same_bodies }
import ./tangle { Tangle }

const steps_per_tick = 4
pub const tick_seconds = step_seconds * F64(steps_per_tick)
pub const ticks_per_second = 480

expect tick_seconds * F64(ticks_per_second) == 1.0

// A step makes passes over the links and the contacts until the links give by no more than this,
// which is half of what a Body allows. One pass is nearly always enough.
const allowed_strain = 0.015
const most_passes = 40

// A snake can be wedged where there's no room for it, as when its head is in another's coil. The
// later passes let the rubber squash, so that neither snake has to stretch.
const most_passes_between_snakes = 8

// The snakes are at rest when no bead has strayed further than this for a whole watch, which is a
// quarter of a second.
const stillness = 0.25
const ticks_per_watch = 120
const strict_ticks = 12 * ticks_per_second

// By now `allowed_movement` is more than a Body can go in one watch, so any snake passes for still.
const most_ticks = 24 * ticks_per_second

pub type Yard {
  pub readonly branches: List<Branch>,
  pub readonly snakes: List<Snake> = [],

  // These are from when the snakes were last at rest, so one that's in the air has none yet.
  pub readonly scores: List<Score> = [],
  tangle: Tangle = Tangle(),

  // Where the snakes were as this watch began, and whether any has strayed from there since. One
  // that's swinging may be back again by the end.
  last_seen: Snapshot = Snapshot.of([]),
  has_stirred: Bool = false,
  pub readonly ticks_since_toss: Int = 0,

  // This starts when any snake that's awake touches anything. So it can start while the latest is
  // still in the air, since passing near a snake wakes it, and that one is touching its branch.
  // It has to stay that way: the air's drag goes by it, so starting it at the landing would change
  // how tosses end, even one that a browser has kept and will fly again.
  ticks_since_contact: Int? = none,

  // Use this to ask whether the latest snake has landed, or on what. The physics never reads it.
  pub readonly landing: Landing = :not_yet,
}
  // The branches that a snake is kept out of are the yard's own.
  claim every snake in @snakes { snake.body.branches == @branches }
  // At rest, no score is stale. Each snake has one, and it's for where the snake lies now.
  claim if @snakes.all(snake => not snake.is_awake()) {
    @scores.size == @snakes.size and every i, score in @scores {
      follows_its_holder(score, @scores) and is_earned(score, @snakes[i].body.beads, @branches)
    }
  }
  // Snakes can't score by holding each other up.
  // allow(slow-guard): a round has six snakes.
  claim every score in @scores {
    if score.branch is some(branch) {
      any other in @scores { other.holder == :branch(branch) }
    }
  }
  // The snakes on the lawn are just those that have fallen, and they're worth nothing.
  claim if @snakes.all(snake => not snake.is_awake()) {
    every i, snake in @snakes {
      (snake.state == :fallen) == snake.body.beads.all(bead => bead.y < 45.0)
        and (snake.state != :fallen or @scores[i].points() == 0)
    }
  }
  claim every snake in @snakes { snake.state != :fallen or snake.is_low() }
  // No toss starts with jaws joining a fallen snake to another.
  claim if @snakes.all(snake => not snake.is_awake()) { jaws.bites_are_in_play(@snakes) }

// Only a yard that's at rest is saved, and the next toss starts the skipped fields afresh.
pub Yard is Json {
  skip tangle
  skip last_seen
  skip has_stirred
  skip landing
  ticks_since_contact as "ticks_since_landing"
}

spec fn follows_its_holder(score: Score, scores: [Score]) -> Bool {
  match score.holder {
    :lawn => score.branch is none
    :branch(branch) => score.branch == branch
    :snake(other) => other < scores.size and score.branch == scores[other].branch
  }
}

spec fn is_earned(score: Score, beads: [Point], branches: [Branch]) -> Bool {
  branch = score.branch else return score.worth == 0 and score.coils == 0
  branch < branches.size
    and score.worth == branches[branch].worth
    and score.coils == complete_coils(beads, branches)
}

pub fn Yard.new(branches: [Branch]) -> Yard { Yard { branches } }

pub fn Yard.is_at_rest(self) -> Bool { not @snakes.any(snake => snake.is_awake()) }

pub fn Yard.seconds_since_toss(self) -> F64 { F64(@ticks_since_toss) * tick_seconds }

// It's none until the latest snake touches something, or comes near enough to wake another.
pub fn Yard.seconds_since_contact(self) -> F64? {
  @ticks_since_contact.map(ticks => F64(ticks) * tick_seconds)
}

pub fn Yard.toss(edit self, aim: Aim) {
  require @is_at_rest()
  claim one_was_thrown(old @snakes, @snakes) and identical(@branches, old @branches)
  claim not @landing.has_touched_lawn

  @snakes.push(Snake.thrown(aim, @branches))
  @ticks_since_toss = 0
  @ticks_since_contact = none
  @landing = :not_yet
  @start_watching()
}

// Moves everything on by `tick_seconds`.
pub fn Yard.tick(edit self) {
  // A toss always ends.
  claim terminates
  claim old @is_at_rest() or @ticks_since_toss == old @ticks_since_toss + 1
  claim if @ticks_since_toss == most_ticks { @is_at_rest() }

  // Whatever the physics does, each snake makes one move of the kind that's proved to be safe.
  claim moved_safely(old @snakes, @snakes) and identical(@branches, old @branches)

  // A snake that has fallen never moves, or comes back into play.
  claim every i, snake in old @snakes {
    if snake.state == :fallen {
      @snakes[i].state == :fallen and identical(@snakes[i].body, snake.body)
    }
  }

  // Scores change only as a toss ends.
  claim if old @is_at_rest() or not @is_at_rest() { identical(@scores, old @scores) }

  // In its first twelve seconds, that takes stillness in every tick of a quarter of a second.
  spec is_strict = not old @is_at_rest() and old @ticks_since_toss < 12 * ticks_per_second
  claim if is_strict and @is_at_rest() {
    not old @has_stirred and (old @last_seen).still_fits(@snakes, 0.25)
  }

  claim if is_strict and @ticks_since_toss % 120 != 0 {
    not @is_at_rest()
      and identical(@last_seen, old @last_seen)
      and @has_stirred == (old @has_stirred or not @last_seen.still_fits(@snakes, 0.25))
  }

  if @is_at_rest() { return }
  @propose_moves()
  @commit_moves()
  @count_tick()
  @note_landing()
  @has_stirred = @has_stirred or not @last_seen.still_fits(@snakes, @allowed_movement())
  if @ticks_since_toss % ticks_per_watch != 0 { return }
  if @ticks_since_toss == most_ticks {
    @come_to_rest()
  } else if @has_stirred {
    @start_watching()
  } else if @has_settling_to_do() {
    @put_the_low_out_of_play()
    @start_watching()
  } else {
    @come_to_rest()
  }
}

fn Yard.propose_moves(edit self) {
  proved require not @is_at_rest()
  claim at_most_woken(old @snakes, @snakes)

  @tangle.refresh(edit @snakes)
  for _ in 0..steps_per_tick { @step() }
}

fn Yard.commit_moves(edit self) {
  claim moved_safely(old @snakes, @snakes)
  claim every i, snake in old @snakes {
    @snakes[i].state == snake.state and (snake.is_awake() or identical(@snakes[i].body, snake.body))
  }

  for edit snake in @snakes {
    proof staying_put_is_safe(snake.body)  // This is for the snakes that aren't awake.
    if snake.is_awake() { snake.commit() }
  }
}

fn Yard.count_tick(edit self) {
  @ticks_since_toss += 1
  if @ticks_since_contact is some(ticks) {
    @ticks_since_contact = ticks + 1
  } else if @snakes.any(snake => snake.lifts.is_touching()) {
    @ticks_since_contact = 0
  }
}

fn Yard.note_landing(edit self) {
  latest = @snakes.last() else return
  @landing = @landing.after(latest.lifts)
}

fn Yard.step(edit self) {
  proved require not @is_at_rest()
  claim at_most_woken(old @snakes, @snakes)

  drag = @drag()
  for edit snake in @snakes {
    if not snake.is_awake() { continue }
    snake.rope.drift(if snake.lifts.is_touching() { drag } else { 0.0 })
    snake.rope.uncrease()
  }

  for pass in 0..most_passes {
    for edit snake in @snakes {
      if snake.is_awake() { snake.rope.pull_taut(pass == 0) }
    }

    if pass < most_passes_between_snakes { @tangle.separate(edit @snakes) }
    for edit snake in @snakes {
      if snake.is_awake() { snake.meet_scenery() }
    }

    if @snakes.all(snake => not snake.is_awake() or snake.rope.strain() <= allowed_strain) { break }
  }

  @tangle.remember_creep(@snakes)
  for edit snake in @snakes {
    if snake.is_awake() { snake.rope.take_velocities() }
  }
}

// Snakes whirl freely for a second from the first contact. After that the air thickens round those
// that are touching something, or they would swing for minutes.
fn Yard.drag(self) -> F64 {
  (((@seconds_since_contact() else 0.0) - 1.0) * 4.0).clamp(0.0, 4.5)
}

// A tangle that still trembles after twelve seconds is judged ever more kindly, so a toss always
// ends.
fn Yard.allowed_movement(self) -> F64 {
  if @ticks_since_toss <= strict_ticks { return stillness }
  stillness * (F64(@ticks_since_toss - strict_ticks) * tick_seconds).exp2()
}

fn Yard.start_watching(edit self) {
  claim at_most_woken(old @snakes, @snakes)

  @last_seen = Snapshot.of(@snakes)
  @has_stirred = false
  lifts = Lifts.zero(@branches.size, @snakes.size)
  for edit snake in @snakes { snake.lifts = lifts }
}

// Whether some snakes are falling out of play while others stay in it. Those may have been propped
// up or weighed down by them, so they have to settle again before they're scored.
fn Yard.has_settling_to_do(self) -> Bool {
  @snakes.any(snake => snake.is_awake() and snake.is_low())
    and @snakes.any(snake => snake.is_awake() and not snake.is_low())
}

fn Yard.put_the_low_out_of_play(edit self) {
  proved require @has_settling_to_do()
  claim same_bodies(old @snakes, @snakes) and not @is_at_rest()

  for edit snake in @snakes {
    if snake.is_low() { snake.state = :fallen }
  }

  jaws.drop_the_fallen(edit @snakes)
  @tangle = Tangle()
}

fn Yard.come_to_rest(edit self) {
  claim same_bodies(old @snakes, @snakes) and @is_at_rest()
  claim every i, snake in old @snakes {
    if snake.state == :fallen { @snakes[i].state == :fallen }
  }

  holders = @holders()
  resting = List.filled_by(@snakes.size, i => Resting {
    holder: holders[i],
    coils: complete_coils(@snakes[i].body.beads, @branches),
  })

  @scores = scoring.scores(resting, @branches)
  for edit snake in @snakes {
    snake.state = if snake.is_low() { :fallen } else { :asleep }
  }

  jaws.drop_the_fallen(edit @snakes)
}

// A snake that lies flat on the lawn is the lawn's, even if there's another under it. One that
// slept through the toss is held as it was before.
fn Yard.holders(self) -> List<Holder> {
  claim result.size == @snakes.size
  claim every i, snake in @snakes {
    if snake.is_low() { result[i] == :lawn }
  }

  known = List<Holder?>.filled_by(@snakes.size, i => {
    if @snakes[i].is_low() { return :lawn }
    if @snakes[i].is_awake() { none } else { @scores[i].holder }
  })

  holders_of(@snakes.map(snake => snake.lifts), known)
}
