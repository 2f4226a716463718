// Keeps the contest, or else the sign that's being written, in the page's address, so that it
// outlasts a reload, comes back with Back or Forward, and can be sent to a friend.
import browser
import router
import widgets/toasts
import ./draft
import ./play
import ./rules/contest { Contest }
import ./rules/deal { Side }
import ./rules/rival { Rival }
import ./rules/sign { Sign }
import ./rules/terms { Terms }

// A server refuses a very long address. This is many times what the board holds.
const longest_draft = 1000

var has_been_read = false

// The page's own changes of address only say what it's already showing.
task read_address {
  restart on router.url, router.arrival

  if router.arrival is :loaded | :back_forward { resume() }
  @has_been_read = true
}

// A link whose sign is refused leads to the front desk, which gives the reason.
fn resume() {
  typed = router.query("sign") else {
    draft.start_over()
    return play.show(none)
  }

  terms = linked_terms()
  contest = linked_contest(typed, terms)

  // New sign starts from a game's own sign. If the draft is already that, it stays as it was typed.
  is_drafted = contest is not none and contest?.round().sign == draft.drawable
  draft.restore(if is_drafted { copy draft.typed } else { typed }, terms)
  play.show(contest)
}

fn linked_terms() -> Terms {
  Terms {
    rival: Rival.from_name(router.query("rival") else ""),
    is_match: router.query("play") == "match",
    side: Side.from_name(router.query("side") else "") else :pink,
  }
}

fn linked_contest(typed: Str, terms: Terms) -> Contest? {
  seed = try router.query("deal")?.to_int()
  sign = Sign.read(typed) catch _ { return none }
  var contest = try Contest.of(sign, seed, terms, second_seed: router.query("deal2")?.to_int())
  contest.replay(router.query("cuts") else "")
  contest
}

task write_address {
  run while @has_been_read
  restart on play.contest, draft.typed, draft.terms

  router.replace(link_to_page())
}

// Gives what the page now shows its own place in the history, so that Back finds what it left.
pub fn add_step() { router.step(link_to_page()) }

fn link_to_page() -> Href {
  match play.contest {
    some(contest) => link_to(contest, contest.record())
    none => link_to_draft()
  }
}

fn link_to_draft() -> Href {
  if draft.is_untouched { return "?" }
  (typed, terms) = (draft.typed.first_bytes(longest_draft), draft.terms)
  length = if terms.is_match { "match" } else { "game" }
  "?sign={typed}&rival={name_in_link(terms.rival)}&play={length}&side={terms.side.name}"
}

fn link_to(contest: Contest, cuts: Str) -> Href {
  terms = contest.terms()
  (text, seed, rival) = (contest.round().sign.text(), contest.seed(), name_in_link(terms.rival))
  match (terms.is_match, terms.side) {
    (true, _) if contest.second_seed() is some(second) =>
      "?sign={text}&deal={seed}&rival={rival}&play=match&deal2={second}&cuts={cuts}"
    (true, _) => "?sign={text}&deal={seed}&rival={rival}&play=match&cuts={cuts}"
    (false, :blue) => "?sign={text}&deal={seed}&rival={rival}&side=blue&cuts={cuts}"
    (false, :pink) => "?sign={text}&deal={seed}&rival={rival}&cuts={cuts}"
  }
}

fn name_in_link(rival: Rival?) -> Str { rival?.name else "friend" }

// The link is to the start of the game or match, so that whoever gets it can try the same deal.
pub action copy_link(contest: Contest) {
  skip if running

  link = "{window.origin}{window.location.pathname}{link_to(contest, "")}"
  if await Clipboard.write(link) {
    toasts.show("Copied a link to this deal.")
  } else {
    toasts.show(
      "This browser wouldn't copy the link. The address bar has this game too.",
      kind: :warning,
    )
  }
}
