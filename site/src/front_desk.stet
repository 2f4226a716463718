// The form in which a sign is written and the terms of play are chosen.
import icons { Icon }
import ./draft
import ./play
import ./rules/deal { Side }
import ./rules/rival { Rival }

fn deal() {
  if draft.verdict is :ready(sign, _) { play.start(sign, draft.terms) }
}

pub view FrontDesk() {
  var is_box_focused = false
  live is_refused = draft.verdict is :refused(_)

  <form class="front-desk" on.submit={deal()}>
    <h2>"Keep your words lit."</h2>
    <p class="pitch">
      "You each get five words that hide in the sign, letters in order. Take turns cutting its "
      "circuits. The last player with a readable word wins."
    </p>
    <div class="caption">
      <label for="wording">"Your sign"</label>
      <button type="button" class="ghost small" on.click={draft.borrow_next_sample()}>
        <Icon name={icons.shuffle}/>
        "Borrow a sign"
      </button>
    </div>
    // Ctrl+Z would undo old keys in a text that the page has put here, and garble it. So each such
    // text gets a new box, which has nothing to undo, and takes the focus if the old one had it.
    <textarea
      key={draft.edition}
      id="wording"
      rows="4"
      spellcheck="false"
      aria-describedby="verdict"
      aria-invalid={@is_refused}
      autofocus={@is_box_focused}
      value={draft.typed}
      on.input={draft.retype(value)}
      on.focus={@is_box_focused = true}
      on.blur={@is_box_focused = false}
    ></textarea>
    <p class="findings">
      <span id="verdict" role="status" class.refused={@is_refused}>{draft.verdict.describe()}</span>
      if draft.example is some(example) {
        " Here's " <b class="example-word">{example.word}</b> "."
      }
    </p>
    <fieldset>
      <legend>"Play against"</legend>
      for rival in Rival.all {
        <Opponent rival={rival} title={rival.title} manner={rival.manner}/>
      }
      <Opponent rival={none} title="A friend" manner="Two on one screen"/>
    </fieldset>
    <div class="terms">
      <fieldset>
        <legend>"Play"</legend>
        for is_match in [false, true] {
          <Option
            group="length"
            title={if is_match { "A match" } else { "One game" }}
            note={if is_match { "Four games" } else { "One deal" }}
            is_chosen={draft.terms.is_match == is_match}
            on.choose={draft.choose_match(is_match)}
          />
        }
      </fieldset>
      if draft.terms.offers_side() {
        <fieldset>
          <legend>"Your side"</legend>
          for side in Side.all {
            <Option
              group="side"
              title={side.label}
              note={if side == :pink { "First" } else { "Second" }}
              is_chosen={draft.terms.side == side}
              class={side.name}
              on.choose={draft.choose_side(side)}
            />
          }
        </fieldset>
      }
    </div>
    <button class="primary" disabled={@is_refused}>"Deal the words"</button>
  </form>
}

view Opponent(rival: Rival?, title: Str, manner: Str) {
  <Option
    group="opponent"
    title={title}
    note={manner}
    is_chosen={draft.terms.rival == rival}
    on.choose={draft.choose_rival(rival)}
  />
}

view Option(group: Literal, title: Str, note: Str, is_chosen: Bool, on.choose, ...label) {
  <label class="option" ...>
    <input
      type="radio"
      name={group}
      aria-label={title}
      checked={is_chosen}
      on.change={on.choose()}
    />
    <b>{title}</b>
    <small>{note}</small>
  </label>
}
