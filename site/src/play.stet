// The game or match that's being played, and what the players are pointing at.
import ./address
import ./draft
import ./rules/contest { Contest }
import ./rules/round { Round }
import ./rules/series { Series }
import ./rules/sign { Sign }
import ./rules/terms { Terms }

const seed_count = 1_000_000
const rival_thinking_time = 1100ms
const rival_aiming_time = 1300ms

// This is none while a sign is being written.
pub var contest: Contest? = none

// The game on show, and the match that it's part of.
pub live current: Round? = @contest?.round()
pub live series: Series? = if @contest is some(:series(series)) { series } else { none }

// This counts cuts as they happen, for the sparks. Undo and a reload don't add to it.
pub var cuts_made = 0

pub live is_persons_turn = @current is some(round) and round.awaits_person()

pub live can_redeal = @contest is some(contest) and contest.can_redeal()

// The circuit that the pointer, the focus or a first tap is on.
var pointed: Int? = none

// A finger can't hover, so its first tap only shows what a cut would do, and its second makes it.
pub var is_armed = false
pub var is_touch = false

// A rival shows its choice for a moment before it cuts, so that a person can follow.
var rivals_aim: Int? = none

// The cut that's being weighed, whose effects the sign and the lists show.
pub live aim: Int? = if @is_persons_turn { if_cuttable(@pointed) } else { @rivals_aim }

fn if_cuttable(circuit: Int?) -> Int? {
  if (try @current).game.can_cut(try circuit) { circuit } else { none }
}

// A sign that's too poor starts nothing. The front desk is already showing why.
pub fn start(sign: Sign, terms: Terms) {
  move_on(Contest.of(sign, Random.below(seed_count), terms) else return)
}

// Deal again at a game's end, and New match. Only the sign and the terms are kept.
pub fn start_new_contest() {
  if @contest is some(contest) { start(copy contest.round().sign, contest.terms()) }
}

// Deal again at a game's start. A match goes on, and keeps its score.
pub fn redeal_current_game() {
  var next = copy @contest else return
  if not next.can_redeal() { return }
  var seed = Random.below(seed_count)
  while next.has_dealt(seed) { seed = Random.below(seed_count) }
  next.redeal(seed)
  move_on(next)
}

pub fn rewind(turns: Int) {
  if @contest is some(:single(round)) { move_on(Contest.single(round.rewound(turns))) }
}

pub fn start_next_game() {
  var next = copy @series else return
  if next.start_next_game() { move_on(Contest.series(next)) }
}

// New sign then starts from this game's terms, as it would after a reload.
pub fn open_game(at: Int) {
  single = Contest.single((@series else return).rounds[at].on_its_own())
  draft.choose_terms(single.terms())
  move_on(single)
}

pub fn undo() {
  var earlier = copy @contest else return
  earlier.undo()
  show(earlier)
}

pub fn leave() { move_on(none) }

// Leaves a game or the front desk, in a step that the browser's Back undoes.
fn move_on(take next: Contest?) {
  show(next)
  address.add_step()

  // On a phone the button was below the sign, which has to be in sight when a game opens.
  if @contest is not none { Window.scroll("html", 0, 0) }
}

pub fn show(take next: Contest?) {
  @contest = next
  @rivals_aim = none
  point_at(none)
}

pub fn point_at(circuit: Int?) {
  if circuit != @pointed { @is_armed = false }
  @pointed = circuit
}

// A breaker may lose the focus after a finger has gone on to another circuit, which stays armed.
pub fn let_go_of(circuit: Int) {
  if @pointed == circuit { point_at(none) }
}

// Some browsers report every click as a mouse's, so the page says what was last pressed down.
pub fn note_input(is_touch: Bool) { @is_touch = is_touch }

// The second half of a double click may land on something that wasn't there for the first.
pub fn press(circuit: Int, click_count: Int) {
  if not @is_persons_turn or (click_count > 1 and not @is_touch) { return }
  point_at(circuit)
  if @is_touch and not @is_armed { @is_armed = true } else { cut(circuit) }
}

fn cut(circuit: Int) {
  if edit @contest is some(contest) and contest.cut(circuit) {
    @is_armed = false
    @cuts_made += 1
  }
}

// Any change to the contest abandons the turn, so a cut never lands in a game that it wasn't for.
task take_rivals_turn {
  restart on @contest

  round = copy @current else return
  if not round.awaits_rival() { return }
  await sleep(rival_thinking_time)
  circuit = round.rivals_cut() else panic("it isn't the rival's turn")
  @rivals_aim = circuit
  await sleep(rival_aiming_time)
  @rivals_aim = none
  cut(circuit)
}
