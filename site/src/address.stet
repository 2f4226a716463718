// Keeps the contest, or else the sign that's being written, in the page's address, so that it
// outlasts a reload, comes back with Back or Forward, and can be sent to a friend.
import browser
import router
import widgets/toasts
import ./draft
import ./play
import ./rules/contest { Contest }
import ./rules/link { Link }

var has_been_read = false

// The page's own changes of address only say what it's already showing.
task read_address {
  restart on router.url, router.arrival

  if router.arrival is :loaded | :back_forward { resume() }
  @has_been_read = true
}

// A link whose sign is refused leads to the front desk, which gives the reason.
fn resume() {
  link = Link.read(router.query) else {
    draft.start_over()
    return play.show(none)
  }

  contest = link.contest()

  // New sign starts from a game's own sign. If the draft is already that, it stays as it was typed.
  is_drafted = contest is some(opened) and draft.reads_as(opened.round().sign)
  draft.restore(if is_drafted { copy draft.typed } else { link.sign }, link.terms)
  play.show(contest)
}

task write_address {
  run while @has_been_read
  restart on play.contest, draft.typed, draft.terms

  router.replace(link_to_page())
}

// Gives what the page now shows its own place in the history, so that Back finds what it left.
pub fn add_step() { router.step(link_to_page()) }

fn link_to_page() -> Href {
  match play.contest {
    some(contest) => Link.to_contest(contest).href()
    none if draft.is_untouched => "?"
    none => Link.to_draft(draft.typed, draft.terms).href()
  }
}

// The link is to the start of the game or match, so that whoever gets it can try the same deal.
pub action copy_link(contest: Contest) {
  skip if running

  link = "{window.origin}{window.location.pathname}{Link.to_start(contest).href()}"
  if await Clipboard.write(link) {
    toasts.show("Copied a link to this deal.")
  } else {
    toasts.show(
      "This browser wouldn't copy the link. The address bar has this game too.",
      kind: :warning,
    )
  }
}
