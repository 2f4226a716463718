// Decides how each letter looks. The painter only has to follow this.
import ../rules/deal { Side }
import ../rules/round { Round }
import ../rules/routes { Trace }
import ./layout { Layout, Place }

// While a word is traced, a letter is on the route that's showing, a spare on another of its
// routes, or dimmed since the word has no use for it.
pub type Glow = dark | lit | aimed | on_route(Side) | spare(Side) | dimmed

// `tag` is the number that's written under the letter.
pub data Lamp { place: Place, glow: Glow, tag: Int? = none }

// A line that joins the letters of a route.
pub data Thread { side: Side, places: List<Place> }

pub data Display {
  lamps: List<Lamp> = [],
  thread: Thread? = none,
  is_over: Bool = false,
  winner: Side? = none,
}

// A sign that's being written lights up once it's fit to play, and then has an example to show.
pub fn of_draft(layout: Layout, example_route: [Int]?) -> Display {
  places = layout.letters + layout.ornaments
  route = example_route
    else return Display { lamps: places.map(place => Lamp { place, glow: :dark }) }
  var lamps = places.map(place => Lamp { place, glow: :lit })
  for at in route { lamps[at].glow = :on_route(:blue) }
  Display { lamps, thread: Thread { side: :blue, places: route.map(at => places[at]) } }
}

pub fn of_round(round: Round, layout: Layout, aim: Int?, trace: Trace?) -> Display {
  spec sockets = round.game.deal.sockets
  claim result.lamps.size == sockets.size + layout.ornaments.size

  // A letter is dark just when its circuit has been cut, and until then has that circuit's number.
  claim every at, socket in sockets {
    lamp = result.lamps[at]
    is_cut = round.game.cuts.has(socket.circuit)
    at < layout.letters.size
      and identical(lamp.place, layout.letters[at])
      and (lamp.glow == :dark) == is_cut
      and lamp.tag == if is_cut { none } else { some(socket.circuit) }
  }

  // An ornament has no number, and never goes dark.
  claim every lamp in result.lamps[sockets.size..] { lamp.tag is none and lamp.glow != :dark }

  var lamps = List<Lamp>()
  for at, tube in round.game.tubes() {
    place = layout.letters[at]
    circuit = round.game.deal.sockets[at].circuit
    glow = if not tube.is_lit {
      Glow.dark
    } else if circuit == aim {
      Glow.aimed
    } else {
      lit_glow(at, trace)
    }

    lamps.push(Lamp { place, glow, tag: if tube.is_lit { circuit } else { none } })
  }

  ornament_glow = if trace is none { Glow.lit } else { Glow.dimmed }
  lamps.append(layout.ornaments.map(place => Lamp { place, glow: ornament_glow }))
  Display {
    lamps,
    thread: trace.map(traced => Thread {
      side: traced.side,
      places: traced.route.map(at => layout.letters[at]),
    }),
    is_over: round.game.outcome() is not none,
    winner: round.game.winner(),
  }
}

fn lit_glow(at: Int, trace: Trace?) -> Glow {
  traced = trace else return :lit
  if traced.route.has(at) { return :on_route(traced.side) }
  if traced.in_use.has(at) { :spare(traced.side) } else { :dimmed }
}
