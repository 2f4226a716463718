// Puts a game into sentences.
import ./contest { Phase }
import ./deal { Side }
import ./game { Game }
import ./names { name_of }
import ./round { Round }
import ./routes { Tally, Trace, tallies, weak_spot }
import ./sign { is_letter }

pub fn headline(round: Round) -> Text {
  mover = name_of(round, round.game.mover())
  match round.game.outcome() {
    some(:draw) => "It's a draw."
    some(:won(side)) => {
      winner = name_of(round, side)
      mark = if winner == :you { "!" } else { "." }
      winner.with_verb("win") + mark
    }
    none if mover is :rival(_) => "{mover.subject()} is counting routes…"
    none => "{mover.possessive()} turn."
  }
}

// Above a match's decision, the headline has to say that it's about only the last game.
pub fn news_headline(round: Round, phase: Phase) -> Text {
  :match_over(series, _) = phase else return headline(round)
  "Game {series.rounds.size}: {headline(round)}"
}

// The side that the headline is about.
pub fn headline_side(game: Game) -> Side? {
  if game.outcome() is none { game.mover() } else { game.winner() }
}

pub fn last_cut(round: Round) -> Text {
  circuit = round.game.cuts.last() else return opening_hint(round)
  before = round.game.rewound(round.game.cuts.size - 1)
  cutter = name_of(round, before.mover())
  "{cutter.subject()} cut circuit {circuit}, which {harm_done(before, circuit)}."
}

fn opening_hint(round: Round) -> Text {
  if round.awaits_rival() { return "You're Blue, so you go second." }
  "Cut a circuit to darken every letter that has its number."
}

// Names the words that died. If none did, it names the other side's word that was hit hardest.
fn harm_done(before: Game, circuit: Int) -> Text {
  theirs = tallies(before, before.mover().other(), circuit)
  dead = (theirs + tallies(before, before.mover(), circuit)).filter(tally => tally.is_doomed())
  if not dead.is_empty() { return "put out {list_words(dead)}" }
  worst = hardest_hit(theirs) else return "didn't touch the other side's words"
  "took {worst.lost().with_commas()} of {worst.word}'s {worst.now.with_commas()} routes"
}

// The word that loses the largest share of its routes.
fn hardest_hit(words: [Tally]) -> Tally? {
  var worst: Tally? = none
  for tally in words {
    is_worse = match worst {
      some(other) => tally.lost() * other.now > other.lost() * tally.now
      none => tally.lost() > 0
    }

    if is_worse { worst = copy tally }
  }

  worst
}

fn list_words(words: [Tally]) -> Text {
  names = words.map(tally => tally.word)
  last = names.size - 1
  if last == 0 { names[0] } else { "{names[..last].join(", ")} and {names[last]}" }
}

pub fn epitaph(game: Game) -> Text {
  winner = game.winner() else return "Both last words went out together."
  standing = tallies(game, winner, none).filter(tally => tally.now > 0)
  "After {game.cuts.size.with_noun("cut", "cuts")}, the sign still says {list_words(standing)}."
}

// What a cut would do to each side.
pub fn forecast(round: Round, circuit: Int) -> Text {
  verb = if name_of(round, :pink).ends_in_number() { "takes" } else { "costs" }
  "Circuit {circuit} {verb} {cost(round, :pink, circuit)}, and {cost(round, :blue, circuit)}."
}

fn cost(round: Round, side: Side, circuit: Int) -> Text {
  name = name_of(round, side)
  words = tallies(round.game, side, circuit)
  is_last = words.all(tally => tally.after == 0)
  routes = words.sum(tally => tally.lost()).with_noun("route", "routes")
  lost = if is_last { "every word that's left" } else { routes }
  loss = if name.ends_in_number() {
    "{lost} from {name.object()}"
  } else {
    "{name.object()} {lost}"
  }

  dead = words.filter(tally => tally.is_doomed())
  if is_last or dead.is_empty() { loss } else { "{loss} (putting out {list_words(dead)})" }
}

pub fn describe_trace(game: Game, trace: Trace) -> Text {
  if trace.total == 1 {
    return "{trace.word} has one route left, and no spare letters."
  }

  position = "{trace.word}, route {trace.number.with_commas()} of {trace.total.with_commas()}."
  spot = weak_spot(game, trace.word) else return position
  carried = if spot.routes == trace.total { "them all" } else { spot.routes.with_commas() }
  "{position} Its weak spot is circuit {spot.circuit}, which carries {carried}."
}

// The sign for a screen reader, with an underscore for each dark letter.
pub fn lit_text(round: Round) -> Text {
  tubes = round.game.tubes()
  var characters = round.sign.lines.join(" ").into_bytes(), at = 0
  for edit character in characters {
    if not is_letter(character) { continue }
    if not tubes[at].is_lit { character = '_' }
    at += 1
  }

  characters.utf8_lossy()
}
