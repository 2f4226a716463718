// The form in which a sign is written and an opponent is chosen.
import icons { Icon }
import ./draft
import ./play
import ./rules/rival { Rival }

fn deal() {
  if draft.verdict is :ready(sign, _) { play.start(sign, draft.rival) }
}

pub view FrontDesk() {
  live is_refused = draft.verdict is :refused(_)

  <form class="front-desk" on.submit={deal()}>
    <h2>"Keep your words lit."</h2>
    <p class="pitch">
      "You each get five words that hide in the sign, letters in order. Take turns cutting its "
      "circuits. The last player with a readable word wins."
    </p>
    <div class="caption">
      <label for="wording">"Your sign"</label>
      <button type="button" class="ghost small" on.click={draft.borrow_next_sample()}>
        <Icon name={icons.shuffle}/>
        "Borrow a sign"
      </button>
    </div>
    <textarea
      id="wording"
      rows="4"
      spellcheck="false"
      aria-describedby="verdict"
      aria-invalid={@is_refused}
      value={draft.typed}
      on.input={draft.retype(value)}
    ></textarea>
    <p class="findings">
      <span id="verdict" role="status" class.refused={@is_refused}>
        match draft.verdict {
          :ready(
            sign, words,
          ) => "{sign.letters().size} letters, hiding {words.size.with_commas()} words."
          :refused(refusal) => "{refusal.reason()}"
        }
      </span>
      if draft.example is some(example) {
        " Here's " <b class="example-word">{example.word}</b> "."
      }
    </p>
    <fieldset>
      <legend>"Play against"</legend>
      for rival in Rival.all {
        <Opponent rival={rival} title={rival.title} manner={rival.manner}/>
      }
      <Opponent rival={none} title="A friend" manner="Two on one screen"/>
    </fieldset>
    <button class="primary" disabled={@is_refused}>"Deal the words"</button>
  </form>
}

view Opponent(rival: Rival?, title: Str, manner: Str) {
  <label class="opponent">
    <input
      type="radio"
      name="opponent"
      aria-label={title}
      checked={draft.rival == rival}
      on.change={draft.choose_rival(rival)}
    />
    <b>{title}</b>
    <small>{manner}</small>
  </label>
}
