// What the front desk makes of the text in its box.
import ./sign { Refusal, Sign }

pub type Verdict = ready(Sign, words: List<Text>) | refused(Refusal)

pub fn judge(typed: Str) -> Verdict {
  {
    sign = Sign.read(typed)
    Verdict.ready(sign, sign.word_supply())
  } catch refusal {
    :refused(refusal)
  }
}

// A sign that's too poor to play can still be drawn.
pub fn Verdict.drawable(self) -> Sign? {
  match self {
    :ready(sign, _) | :refused(:too_few_words(sign, _)) => sign
    :refused(_) => none
  }
}

pub fn Verdict.describe(self) -> Text {
  match self {
    :ready(sign, words) => "{sign.letters().size} letters, hiding {words.size.with_commas()} words."
    :refused(refusal) => refusal.reason()
  }
}
