// One visit: a world, whoever is working the pointer in it, and the best result so far.
import ./droppers { Dropper }
import ./hand { Pointer }
import ./ledger { Tally }
import ./paper
import ./room { step_seconds }
import ./routine { Move, Routine }
import ./verdict { Verdict, scoring_stamps }
import ./world { World }

// If nobody has touched anything by this time, the demonstration begins.
const patience_seconds = 9.0

// A question is withdrawn if it hasn't been answered in this time.
const answer_seconds = 4.0

// Once this many moves are waiting, an order that only repeats some of them is dropped.
const long_wait_moves = 5

// What a button or a key asks for.
pub type Order =
  | squeeze(along: F64)
  | lift
  | dunk
  | stir
  | drip(dropper: Dropper)
  | stamp
  | toggle_plug
  | refill
  | new_sponge
  | try_again
  | toggle_watching

// What the hand does to carry it out, if it needs the hand.
fn Order.moves(self) -> List<Move> {
  match self {
    :squeeze(along) => [:squeeze(along)]
    :lift => routine.wring_in_the_air()
    :dunk => routine.dunk()
    :stir => routine.stir()
    :drip(dropper) => routine.drip(dropper)
    :stamp => routine.stamp()
    :toggle_plug | :refill | :new_sponge | :try_again | :toggle_watching => []
  }
}

// What an order would cost a player whose sponge is at stake: the sponge, their work on it, or
// its chance of a record.
pub type Loss = sponge | work | record

table Order.loss(self) -> Loss? {
  :new_sponge      => :sponge
  :try_again       => :work
  :toggle_watching => :record
  else             => none
}

// The panel has been asking about this loss for `seconds`.
data Question { loss: Loss, seconds: F64 = 0.0 }

// The demonstration has had a hand in a try, which had had this many stamps by then.
data Help { after_stamps: Size }

// `tries` counts those that have been begun, on any sponge. One that has had `help` can't set a
// record.
pub type Game {
  pub readonly world: World,
  pub readonly tries: Size = 1,
  routine: Routine = Routine([]),
  is_watching: Bool = false,
  is_untouched: Bool = true,
  is_pointer_down: Bool = false,
  help: Help? = none,
  fewest_refills: Size? = none,
  question: Question? = none,
}
  // The best changes only for a clean stamp that's among the first three of an unaided try, and
  // only for the better.
  claim every method {
    @fewest_refills == old @fewest_refills
      or (@world.verdict is some(verdict)
        and verdict.is_clean()
        and verdict.stamps <= 3
        and @help is none
        and @fewest_refills == verdict.refills
        and (old @fewest_refills is not some(best) or verdict.refills < best))
  }

  // Sponges and tries only go forward, and a try has one sponge.
  claim every method { @world.seed >= (old @world).seed and @tries >= old @tries }
  claim every method {
    if @tries == old @tries { @world.seed == (old @world).seed }
  }

  // The demonstration's help is always noted, and is forgotten only with a new try.
  claim if @is_watching { @help is not none }
  claim every method {
    if old @help is not none and @tries == old @tries { @help is not none }
  }

  // The hand is the player's alone for as long as their press lasts.
  claim if @is_pointer_down {
    @routine.is_done() and not @is_watching and not @is_untouched
  }

  // None of its moves are left over for a try that counts as unaided.
  claim every method {
    if old @help is not none and @help is none { @routine.is_done() }
  }

  // Only a new try starts the counts again.
  claim every method {
    if @tries == old @tries {
      @world.stamps() >= (old @world).stamps()
        and @world.plumbing.refills >= (old @world).plumbing.refills
    }
  }

  // Help that comes after a stamp is never held against that stamp.
  claim every method {
    if @tries == old @tries and @world.stamps() == (old @world).stamps() {
      @was_stamp_helped() == (old self).was_stamp_helped()
    }
  }

  // One press never throws away a sponge that's at stake, the work on it or its chance of a record.
  claim every pub method {
    if (old self).is_at_stake() and old @question is none {
      @world.seed == (old @world).seed and @tries == old @tries and @help is none
    }
  }

  // Only an order asks a question, and none stands for as long as four seconds.
  claim every pub method except [obey] {
    @question is none or @question?.loss == (old @question)?.loss
  }
  claim if @question is some(question) { question.seconds < 4.0 }

  // Nothing is at stake when the demonstration starts by itself.
  claim if @is_untouched {
    @routine.is_done() and not @world.hand.has_held and @world.plumbing.refills == 0
  }

pub fn Game.new(seed: Int) -> Game { Game { world: World(seed) } }

// Whether the player has put work into a sponge that could still set a record.
fn Game.is_at_stake(self) -> Bool {
  (@world.hand.has_held or @world.plumbing.refills > 0)
    and @help is none
    and @world.stamps() < scoring_stamps
    and @world.verdict?.is_clean() != true
}

pub fn Game.obey(edit self, order: Order) {
  spec is_unconfirmed =
    (old self).is_at_stake() and order.loss() is not none and (old @question)?.loss != order.loss()

  // Any order stops the demonstration, and leaves none of its moves to be made.
  claim @is_watching
    == (order is :toggle_watching
      and not old @is_watching
      and not @is_pointer_down
      and not is_unconfirmed)
  claim not @is_untouched and @is_pointer_down == old @is_pointer_down
  claim if old @is_watching { @routine.moves_left() == order.moves().size }

  // No order changes the best.
  claim @fewest_refills == old @fewest_refills

  // Every try of a sponge begins as a fresh game of it would. All that's kept is the best, the
  // count of tries, whether the pointer is down, and that the player has touched something.
  spec begins_try = order is :new_sponge | :try_again and not is_unconfirmed
  claim @tries == old @tries + (if begins_try { 1 } else { 0 })
  claim if begins_try {
    identical(self, Game {
      ..Game(@world.seed),
      fewest_refills: @fewest_refills,
      tries: @tries,
      is_pointer_down: @is_pointer_down,
      is_untouched: false,
    })
  }

  // No other order makes the hand forget that it has stamped.
  claim begins_try or identical(@world.hand, (old @world).hand)

  // Only New sponge changes the sponge, and it does unless it has to ask. Asking changes nothing
  // else, and any other order withdraws the question.
  claim @world.seed
    == (old @world).seed + (if order is :new_sponge and not is_unconfirmed { 1 } else { 0 })
  claim if is_unconfirmed {
    identical(@world, old @world) and identical(@routine, old @routine)
  }

  claim if is_unconfirmed and not (order is :toggle_watching and @is_pointer_down) {
    @question?.loss == order.loss()
  } else {
    @question is none
  }

  // The only orders that start a refill are Refill and a Watch that starts the demonstration.
  claim @world.plumbing.refills <= (old @world).plumbing.refills or order is :refill or @is_watching

  // Apart from those, the only one that pulls the plug is the plug's own.
  claim if @world.plumbing.is_unplugged() and not (old @world).plumbing.is_unplugged() {
    order is :toggle_plug | :refill or @is_watching
  }

  was_watching = @is_watching
  @take_over()
  asked = @question.take()?.loss
  if order is :toggle_watching and @is_pointer_down { return }
  if order.loss() is some(loss) and asked != loss and @is_at_stake() {
    @question = Question { loss }
    return
  }

  match order {
    :squeeze(_) | :lift | :dunk | :stir | :drip(_) | :stamp => @queue(order.moves())
    :toggle_plug => @world.toggle_plug()
    :refill => @world.refill()
    :new_sponge => @begin_try(@world.seed + 1)
    :try_again => @begin_try(@world.seed)
    :toggle_watching => if not was_watching { @demonstrate() }
  }
}

fn Game.queue(edit self, moves: [Move]) {
  proved require not @is_untouched

  if @is_pointer_down { return }

  // A key that's held down repeats, and would otherwise keep the hand busy for minutes.
  is_repeat = moves.all(move => @routine.will_make(move))
  if @routine.moves_left() < long_wait_moves or not is_repeat { @routine.add(moves) }
}

fn Game.take_over(edit self) {
  if @is_watching { @routine = Routine([]) }
  (@is_watching, @is_untouched) = (false, false)
}

fn Game.begin_try(edit self, seed: Int) {
  proved require seed >= @world.seed

  @tries += 1
  (@world, @routine) = (World(seed), Routine([]))
  (@is_watching, @help) = (false, none)
}

// It carries on with the sponge that's there, so that nobody's work is thrown away, but it needs
// water to do so.
fn Game.demonstrate(edit self) {
  proved require not @is_pointer_down
  claim @is_watching

  if @world.plumbing.is_unplugged() or @world.level > room.rack { @world.refill() }
  if @help is none { @help = Help { after_stamps: @world.stamps() } }
  @routine = Routine(routine.demonstration(@world.spots))
  (@is_watching, @is_untouched) = (true, false)
}

// Counts time against the question, whether or not the world moves on in it.
pub fn Game.wait(edit self, seconds: F64) {
  claim identical(self, Game { ..old self, question: @question })

  question = @question.take() else return
  age = question.seconds + seconds
  if age < answer_seconds { @question = Question { ..question, seconds: age } }
}

pub fn Game.step(edit self, pointer: Pointer?) {
  // A stamp that has earned a record gets it.
  claim if @world.verdict is some(seen) and seen.is_clean() and seen.stamps <= 3 and @help is none {
    @fewest_refills is some(best) and best <= seen.refills
  }

  // A press takes over, and the demonstration never starts by itself once anything has been
  // touched.
  claim if pointer?.is_pressed == true {
    not @is_watching and not @is_untouched and @routine.is_done()
  }

  claim if not old @is_untouched and not old @is_watching {
    not @is_watching
      and not @is_untouched
      and @help == old @help
      and @world.seed == (old @world).seed
      and @tries == old @tries
  }

  // Only the demonstration begins a try without an order, and then on the next sponge.
  claim @world.seed - (old @world).seed == @tries - old @tries

  // A press works the tap or the plug only as it goes down, whatever orders are given meanwhile.
  claim @is_pointer_down == (pointer?.is_pressed == true)
  claim if old @is_pointer_down { @world.plumbing.is_left_alone((old @world).plumbing) }

  // One press stamps only once, until the sponge has been off the sheet.
  claim if @is_pointer_down and @world.stamps() > (old @world).stamps() {
    @world.hand.has_stamped()
  }

  claim if old @is_pointer_down
      and @is_pointer_down
      and (old @world).hand.has_stamped()
      and paper.overlaps_sheet((old @world).sponge.body) {
    @world.stamps() == (old @world).stamps() and @world.hand.has_stamped()
  }

  // A squeeze that was ordered never stamps the sponge.
  claim if (old @routine).is_squeezing() and not @is_pointer_down {
    @world.stamps() == (old @world).stamps()
  }

  // A new press withdraws the question.
  claim if @is_pointer_down and not old @is_pointer_down { @question is none }

  // The demonstration comes first, so that a press in the same step takes over from it.
  @cue_demonstration()
  heeded = @heed(pointer)
  @wait(step_seconds)

  // The routine has the hand for as long as it has moves left, and a press leaves it none.
  @world.step(
    if @routine.is_done() { heeded } else { @routine.step(@world.sponge.body, @world.plumbing) }
  )
  @keep_record()
}

// It starts by itself if nothing has been touched, and goes on to another sponge when it's done.
fn Game.cue_demonstration(edit self) {
  if @is_untouched and @world.time > patience_seconds { @demonstrate() }
  if @is_watching and @routine.is_done() {
    @begin_try(@world.seed + 1)
    @demonstrate()
  }
}

// Follows the player's pointer as it goes down and up, and returns what the world may see of it.
fn Game.heed(edit self, pointer: Pointer?) -> Pointer? {
  if pointer?.is_pressed != true {
    @is_pointer_down = false
  } else if not @is_pointer_down {
    @begin_press()
  } else if not @world.is_pressed() {
    // This world never saw the press begin, so it's left over from the last try, and does nothing.
    return none
  }

  pointer
}

// A new press takes the hand from the demonstration or the waiting orders, and withdraws the
// question.
fn Game.begin_press(edit self) {
  if not @routine.is_done() {
    // The routine lets go first, so that the world takes the player's press as a new one.
    @routine = Routine([])
    @world.step(none)
  }

  @take_over()
  (@is_pointer_down, @question) = (true, none)
}

fn Game.keep_record(edit self) {
  verdict = @world.verdict else return
  if verdict.is_clean() and not verdict.is_late() and @help is none {
    @fewest_refills = min(@fewest_refills else verdict.refills, verdict.refills)
  }
}

// Whether the demonstration had a hand in the try before its latest stamp.
fn Game.was_stamp_helped(self) -> Bool {
  @help is some(help) and @world.stamps() > help.after_stamps
}

// All that the panel shows.
pub data Report {
  tally: Tally,
  refills: Size,
  stamps: Size,
  verdict: Verdict?,
  fewest_refills: Size?,
  is_unplugged: Bool,
  is_refilling: Bool,
  is_watching: Bool,
  was_helped: Bool,
  was_stamp_helped: Bool,
  question: Loss?,
}

pub fn Game.report(self) -> Report {
  claim result.tally == @world.ledger.tally() and result.verdict == @world.verdict
  claim result.refills == @world.plumbing.refills and result.stamps == @world.stamps()
  claim result.fewest_refills == @fewest_refills and result.was_helped == (@help is not none)
  claim result.question == @question?.loss

  Report {
    tally: @world.ledger.tally(),
    refills: @world.plumbing.refills,
    stamps: @world.stamps(),
    verdict: @world.verdict,
    fewest_refills: @fewest_refills,
    is_unplugged: @world.plumbing.is_unplugged(),
    is_refilling: @world.plumbing.is_refilling(),
    is_watching: @is_watching,
    was_helped: @help is not none,
    was_stamp_helped: @was_stamp_helped(),
    question: @question?.loss,
  }
}
