// The sign that's being written, before any words are dealt.
import widgets/toasts
import ./play
import ./rules/deal { Side }
import ./rules/rival { Rival }
import ./rules/samples
import ./rules/sign { Sign }
import ./rules/sign_box { SignBox }
import ./rules/spelling { Tube, nth_spelling }
import ./rules/terms { Terms }
import ./rules/verdict { judge }

const time_per_example = 3s
const usual_terms = Terms { rival: :clerk }

// One of the hidden words, which the sign picks out to show what the game is about.
pub data Example { word: Text, route: List<Int> }

var box = SignBox()

pub live typed = @box.text
pub live edition = @box.edition

pub var terms = usual_terms

pub live is_untouched = @typed == samples.starlite and @terms == usual_terms

pub live verdict = judge(@typed)

var example_step = 0

pub live example: Example? = if @verdict is :ready(sign, words) {
  pick_example(sign, words, @example_step)
} else {
  none
}

// The words are in alphabetical order, so a long stride keeps the examples varied.
fn pick_example(sign: Sign, words: [Text], step: Int) -> Example {
  longest = words.map(word => word.size).max() else 0
  long_words = words.filter(word => word.size == longest)
  word = long_words[(long_words.size / 2 + 101 * step) % long_words.size]
  Example { word, route: nth_spelling(sign.letters().map(letter => Tube { letter }), word, 0) }
}

task change_example {
  run while play.current is none
  restart on @typed

  @example_step = 0
  loop {
    await sleep(time_per_example)
    @example_step += 1
  }
}

// This doesn't ask the verdict, whose search for words would hold up a game that's opening.
pub fn reads_as(sign: Sign) -> Bool {
  sign == (Sign.read(@typed) catch _ { return false })
}

pub fn retype(text: Str) { @box.retype(text) }

pub fn restore(text: Str, terms: Terms) {
  @box.restore(text)
  @terms = terms
}

pub fn start_over() { restore(samples.starlite, usual_terms) }

pub fn choose_terms(terms: Terms) { @terms = terms }

pub fn choose_rival(rival: Rival?) { @terms.rival = rival }

pub fn choose_match(is_match: Bool) { @terms.is_match = is_match }

pub fn choose_side(side: Side) { @terms.side = side }

pub fn borrow_next_sample() { @box.borrow_next_sample() }

task offer_own_sign_back {
  run while @box.has_offer() and play.current is none

  if await toasts.show_with_button("Your own sign was set aside.", "Bring it back", duration: 0s) {
    // The toast hands the focus back as it goes, perhaps to the box that's about to be replaced.
    await next_draw()
    @box.bring_back()
  } else {
    @box.dismiss_offer()
  }
}
