// The form of a link, which holds a contest or else the front desk's sign and choices. README.md
// describes it, and Round.record and Series.record give its `cuts`.
import ./contest { Contest }
import ./deal { Side }
import ./rival { Rival }
import ./sign { Sign }
import ./terms { Terms }

// A server refuses a very long address. This is many times what the board holds.
const longest_draft = 1000

// A link with no `deal` is to the front desk. With no `deal2`, a match has its usual second deal.
pub type Link {
  pub readonly sign: Text,
  pub readonly terms: Terms,
  deal: Int? = none,
  deal2: Int? = none,
  cuts: Text = "",
}

pub fn Link.to_draft(typed: Str, terms: Terms) -> Link {
  Link { sign: typed.first_bytes(longest_draft), terms }
}

pub fn Link.to_start(contest: Contest) -> Link {
  deal2: Int? = match contest {
    :series(series) if not series.has_usual_second_seed() => series.second_seed
    else => none
  }

  Link { sign: contest.round().sign.text(), terms: contest.terms(), deal: contest.seed(), deal2 }
}

pub fn Link.to_contest(contest: Contest) -> Link {
  Link { ..Link.to_start(contest), cuts: contest.record() }
}

// The front desk's link spells out every choice, and a contest's leaves out the usual ones.
pub fn Link.href(self) -> Href {
  is_draft = @deal is none
  length = if @terms.is_match { "match" } else { "game" }
  var href: Href = "?sign={@sign}"
  if @deal is some(deal) { href = "{href}&deal={deal}" }
  href = "{href}&rival={@terms.rival?.name else "friend"}"
  if is_draft or @terms.is_match { href = "{href}&play={length}" }
  if is_draft or @terms.side == :blue { href = "{href}&side={@terms.side.name}" }
  if @deal2 is some(deal2) { href = "{href}&deal2={deal2}" }
  if not is_draft { href = "{href}&cuts={@cuts}" }
  href
}

// Anyone can edit a link, so a part that makes no sense counts as missing. Only `sign` is needed.
pub fn Link.read(part: fn(Str) -> Text?) -> Link? {
  Link {
    sign: try part("sign"),
    terms: Terms {
      rival: Rival.from_name(part("rival") else ""),
      is_match: part("play") == "match",
      side: Side.from_name(part("side") else "") else :pink,
    },
    deal: part("deal")?.to_int(),
    deal2: part("deal2")?.to_int(),
    cuts: part("cuts") else "",
  }
}

// This is none if the link has no usable deal, or its sign is refused.
pub fn Link.contest(self) -> Contest? {
  seed = try @deal
  sign = Sign.read(@sign) catch _ { return none }
  var contest = try Contest.of(sign, seed, @terms, second_seed: @deal2)
  contest.replay(@cuts)
  contest
}
