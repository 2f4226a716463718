// What's in the front desk's box, and a person's own sign while that's set aside.
import ./samples { is_sample }

// `edition` counts the times that the text has been changed by anything but typing.
pub type SignBox { pub readonly text: Text, pub readonly edition: Int = 0, set_aside: Text? = none }
  // A sample is never called a person's own sign.
  claim if @set_aside is some(own) { not is_sample(own) }

pub fn SignBox.new() -> SignBox { SignBox { text: samples.starlite } }

pub fn SignBox.retype(edit self, text: Str) {
  claim @text == text and @set_aside is none

  @text = text
  @set_aside = none
}

fn SignBox.replace_text(edit self, text: Str) {
  if text != @text { @edition += 1 }
  @text = text
}

// Going back isn't typing, so a sign that was set aside stays so.
pub fn SignBox.restore(edit self, text: Str) {
  claim @text == text and @set_aside == old @set_aside

  @replace_text(text)
}

pub fn SignBox.borrow_next_sample(edit self) {
  spec was = old self
  claim samples.signs.has(@text)
  claim if was.set_aside is none {
    @set_aside == if is_sample(was.text) or was.text.is_blank() { none } else { some(was.text) }
  }

  // However often a person borrows, and whatever is showing, they don't lose what was set aside.
  claim if was.set_aside is not none { @set_aside == was.set_aside }

  if @set_aside is none and not is_sample(@text) and not @text.is_blank() { @set_aside = @text }
  next = samples.find(@text).map(at => at + 1) else 0
  @replace_text(samples.signs[next % samples.signs.size])
}

// The offer is made only while a sample is showing, so taking it up writes over nothing else.
pub fn SignBox.has_offer(self) -> Bool { @set_aside is not none and is_sample(@text) }

pub fn SignBox.bring_back(edit self) {
  claim @text == (old @set_aside else old @text) and @set_aside is none

  if @set_aside.take() is some(own) { @replace_text(own) }
}

pub fn SignBox.dismiss_offer(edit self) {
  claim @text == old @text and @set_aside is none

  @set_aside = none
}
