// The sign that's being written, before any words are dealt.
import ./rules/rival { Rival }
import ./rules/samples
import ./rules/sign { Refusal, Sign }

pub type Verdict = ready(Sign, word_count: Int) | refused(Refusal)

pub var typed: Text = samples.signs[0]

pub var rival: Rival? = :clerk

pub live verdict = judge(@typed)

// A sign that's too poor to play can still be shown.
pub live drawable: Sign? = Sign.read(@typed) catch _ { none }

fn judge(typed: Str) -> Verdict {
  {
    sign = Sign.read(typed)
    Verdict.ready(sign, sign.word_supply().size)
  } catch refusal {
    :refused(refusal)
  }
}

pub fn retype(text: Str) { @typed = text }

pub fn choose_rival(rival: Rival?) { @rival = rival }

pub fn borrow_next_sample() {
  next = samples.signs.find(@typed).map(at => at + 1) else 0
  @typed = samples.signs[next % samples.signs.size]
}
