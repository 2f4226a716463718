// Keeps the round, or else the sign that's being written, in the page's address, so that it
// outlasts a reload and can be sent to a friend.
import browser
import router
import widgets/toasts
import ./draft
import ./play
import ./rules/rival { Rival }
import ./rules/round { Round }
import ./rules/sign { Sign }

// A server refuses a very long address. This is many times what the board holds.
const longest_draft = 1000

var has_been_read = false

task read_address {
  if router.query("sign") is some(typed) { resume(typed) }
  @has_been_read = true
}

// A link whose sign is refused leads to the front desk, which gives the reason.
fn resume(typed: Str) {
  rival = Rival.from_name(router.query("rival") else "")
  draft.retype(typed)
  draft.choose_rival(rival)
  seed = router.query("deal")?.to_int() else return
  var round = Round(Sign.read(typed), seed, rival) catch _ { return }
  round.replay(router.query("cuts") else "")
  play.show(round)
}

task write_address {
  run while @has_been_read
  restart on play.current, draft.typed, draft.rival

  match play.current {
    some(round) => router.replace(link_to(round, round.record()))
    none => router.replace(link_to_draft())
  }
}

fn link_to_draft() -> Href {
  if draft.is_untouched { return "?" }
  "?sign={draft.typed.first_bytes(longest_draft)}&rival={name_in_link(draft.rival)}"
}

fn link_to(round: Round, cuts: Str) -> Href {
  "?sign={round.sign.text()}&deal={round.seed}&rival={name_in_link(round.rival)}&cuts={cuts}"
}

fn name_in_link(rival: Rival?) -> Str { rival?.name else "friend" }

// The link is to the start of the game, so that whoever gets it can try the same deal.
pub action copy_link(round: Round) {
  skip if running

  link = "{window.origin}{window.location.pathname}{link_to(round, "")}"
  if await Clipboard.write(link) {
    toasts.show("Copied a link to this deal.")
  } else {
    toasts.show(
      "This browser wouldn't copy the link. The address bar has this game too.",
      kind: :warning,
    )
  }
}
