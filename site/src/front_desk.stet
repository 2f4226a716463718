// The form in which a sign is written.
import ./draft
import ./play

fn deal() {
  if draft.verdict is :ready(sign, _) { play.start(sign, none) }
}

pub view FrontDesk() {
  <form class="front-desk" on.submit={deal()}>
    <label>
      "Your sign"
      <textarea
        rows="4"
        spellcheck="false"
        aria-describedby="verdict"
        aria-invalid={draft.verdict is :refused(_)}
        value={draft.typed}
        on.input={draft.retype(value)}
      ></textarea>
    </label>
    <p id="verdict" role="status" class.refused={draft.verdict is :refused(_)}>
      match draft.verdict {
        :ready(
          sign, word_count,
        ) => "{sign.letters().size} letters, hiding {word_count.with_commas()} words."
        :refused(refusal) => "{refusal.reason()}"
      }
    </p>
    <button type="button" on.click={draft.borrow_next_sample()}>"Borrow a sign"</button>
    <button class="primary" disabled={draft.verdict is :refused(_)}>"Deal the words"</button>
  </form>
}
