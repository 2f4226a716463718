// Decides how each letter looks. The painter only has to follow this.
import ../rules/round { Round }
import ../rules/sign { Sign }
import ./layout { Layout, Place, lay_out }

pub type Glow = dark | lit | aimed

// `tag` is the number that's written under the letter.
pub data Lamp { place: Place, glow: Glow, tag: Int? = none }

pub data Display { lamps: List<Lamp> = [], is_over: Bool = false }

// A sign that's being written lights up once it's fit to play.
pub fn of_draft(sign: Sign, is_playable: Bool) -> Display {
  layout = lay_out(sign)
  glow = if is_playable { Glow.lit } else { Glow.dark }
  Display { lamps: (layout.letters + layout.ornaments).map(place => Lamp { place, glow }) }
}

pub fn of_round(round: Round, layout: Layout, aim: Int?) -> Display {
  var lamps = List<Lamp>()
  for at, tube in round.game.tubes() {
    place = layout.letters[at]
    circuit = round.game.deal.sockets[at].circuit
    glow = if not tube.is_lit { Glow.dark } else if circuit == aim { Glow.aimed } else { Glow.lit }
    lamps.push(Lamp { place, glow, tag: if tube.is_lit { circuit } else { none } })
  }

  lamps.append(layout.ornaments.map(place => Lamp { place, glow: :lit }))
  Display { lamps, is_over: round.game.outcome() is not none }
}
