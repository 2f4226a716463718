// A person's own sign, while a borrowed one is in its place, and what Ctrl+Z then does.
import random
import test_tabs { BrowserTab, wait }
import ../rules/samples { starlite }
import ./helpers { open_deal, open_page }

with test_tabs

const mabel = "Aunt Mabel Roadside Cabins"

test "a sign that's being written can be had back after borrowing one" {
  set_time_limit(2m)
  tab = open_page()
  tab.type("Your sign", "Rosie's rest camp")
  tab.click("Borrow a sign")
  expect tab.value("Your sign").starts_with("Starlite Motel")
  tab.click("Bring it back")
  expect tab.value("Your sign") == "Rosie's rest camp"
}

test "a sign that was set aside is still offered after Back and New sign" {
  set_time_limit(2m)
  tab = open_page()
  tab.type("Your sign", mabel)
  for button in ["Borrow a sign", "Deal the words", "New sign", "Borrow a sign"] {
    tab.click(button)
  }

  tab.back()
  tab.click("New sign")
  expect tab.value("Your sign") == starlite.upper_ascii() and tab.is_visible("Bring it back")
  tab.click("Borrow a sign")
  expect tab.value("Your sign") == samples.signs[1]
  tab.click("Bring it back")
  expect tab.value("Your sign") == mabel
}

test "an earlier game's sign doesn't take the place of one that was set aside" {
  set_time_limit(2m)
  tab = open_page()
  tab.type("Your sign", "Bates motel vacancy")
  for button in ["Deal the words", "New sign"] { tab.click(button) }
  tab.type("Your sign", mabel)
  tab.click("Borrow a sign")
  tab.back()
  for button in ["New sign", "Borrow a sign", "Bring it back"] { tab.click(button) }
  expect tab.value("Your sign") == mabel
}

test "a sign that was set aside isn't offered in place of another that Back has brought up" {
  set_time_limit(2m)
  tab = open_page("/?sign=Star+motel")
  tab.click("Deal the words")
  tab.click("New sign")
  tab.type("Your sign", "Rest camp")
  tab.click("Borrow a sign")
  tab.back()
  tab.back()
  expect tab.value("Your sign") == "Star motel" and not tab.is_visible("Bring it back")
  tab.forward()
  tab.forward()
  tab.click("Bring it back")
  expect tab.value("Your sign") == "Rest camp"
}

test "the sample that a link was played on isn't set aside as the person's own" {
  set_time_limit(2m)
  tab = open_deal(samples.signs[1].upper_ascii(), 7)
  for button in ["New sign", "Borrow a sign"] { tab.click(button) }
  expect not tab.is_visible("Bring it back")
}

// Fit, poor, too long, untidy, and full of what an address has to escape.
const drafts: List<Text> = [
  "Rosie's rest camp",
  "Inn",
  "Starlite ".repeat(12),
  "  two  spaces \n\n",
  "B&B=50% +tax? #1 café ⭐ &deal=1",
]

type Detour = reload | borrow | borrow_and_play | borrow_and_go_back | read_rules

fn take_detour(tab: BrowserTab, detour: Detour) {
  match detour {
    :reload => tab.reload()
    :borrow => {
      tab.click("Borrow a sign")
      tab.click("Borrow a sign")
      wait(20s)
      tab.click("Bring it back")
    }
    :borrow_and_play => {
      tab.click("Borrow a sign")
      tab.click("Deal the words")
      expect not tab.is_visible("Bring it back")
      tab.click("New sign")
      tab.click("Bring it back")
    }
    :borrow_and_go_back => {
      tab.click("Borrow a sign")
      tab.click("Deal the words")
      tab.back()
      tab.forward()
      tab.back()
      tab.click("Bring it back")
    }
    :read_rules => {
      tab.click("Rules")
      tab.click("Got it")
    }
  }
}

test "whatever has been typed and chosen is still there after any detour" {
  set_time_limit(4m)
  at = each(0..drafts.size)
  opponent = ["Night clerk", "Manager", "Electrician", "A friend"][at % 4]
  tab = open_page()
  tab.type("Your sign", drafts[at])
  tab.click(opponent)
  for detour in Detour.all[..] + [Detour.reload] {
    take_detour(tab, detour)
    expect tab.value("Your sign") == drafts[at] and tab.is_checked(opponent)
  }
}

fn shows_sample(tab: BrowserTab) -> Bool {
  shown = tab.value("Your sign")
  samples.signs.any(sample => sample.equals_no_case_ascii(shown))
}

type Move = type_own | borrow | change_screen | back | forward | bring_back | dismiss | reload

// The moves that end an offer are the rarer ones, so that a sign stays aside through many others.
const moves: List<Move> = Move.all[..]
  + [:type_own, :borrow, :borrow, :borrow, :change_screen, :change_screen, :back, :back]

const own_signs: List<Text> = [mabel, "Bates  motel\n", "rest camp"]

test "on any walk, a set-aside sign is offered just over a sample, and comes back as it was typed" {
  set_time_limit(4m)
  var rng = random.new(each(1, 2, 3))
  tab = open_page()
  var aside: Text? = none, at = 0, last = 0
  for _ in 0..120 {
    (is_at_desk, is_offered) = (tab.is_visible("Borrow a sign"), tab.is_visible("Bring it back"))
    expect is_offered == (aside is not none and is_at_desk and shows_sample(tab))
    match moves[rng.below(moves.size)] {
      :type_own if is_at_desk => {
        tab.type("Your sign", own_signs[rng.below(own_signs.size)])
        aside = none
      }
      :borrow if is_at_desk => {
        if aside is none and not shows_sample(tab) { aside = tab.value("Your sign") }
        tab.click("Borrow a sign")
      }
      :change_screen => {
        tab.click(if is_at_desk { "Deal the words" } else { "New sign" })
        at += 1
        last = at
      }
      :back if at > 0 => {
        tab.back()
        at -= 1
      }
      :forward if at < last => {
        tab.forward()
        at += 1
      }
      :bring_back if is_offered => {
        tab.click("Bring it back")
        expect aside.take() == tab.value("Your sign")
      }
      :dismiss if is_offered => {
        tab.click("Dismiss")
        aside = none
      }
      :reload => {
        tab.reload()
        aside = none
      }
      else => continue
    }

    wait(600ms)
  }
}

test "Ctrl+Z and Ctrl+Shift+Z leave a borrowed sign and the offer as they are" {
  set_time_limit(2m)
  tab = open_page()
  tab.type("Your sign", mabel)
  tab.click("Borrow a sign")
  if each(false, true) { tab.click("Your sign") }
  for key in List.filled(4, Text("ctrl+z")) + List.filled(3, Text("ctrl+shift+z")) {
    tab.press(key)
    expect tab.value("Your sign") == starlite and tab.is_visible("Bring it back")
  }

  tab.click("Bring it back")
  expect tab.value("Your sign") == mabel
}

// Every text that the box holds on the way back through its history, and forward again.
fn texts_through_undo(tab: BrowserTab) -> List<Text> {
  var texts = List<Text>()
  for key in ["ctrl+z", "ctrl+shift+z"] {
    for _ in 0..6 {
      tab.press_in("Your sign", key)
      texts.push(tab.value("Your sign"))
    }
  }

  texts
}

// Ways in which the page puts a text in the box, after something has been typed there.
const replacements: List<List<Text>> = [
  ["Borrow a sign"],
  ["Borrow a sign", "Borrow a sign"],
  ["Borrow a sign", "Dismiss"],
  ["Borrow a sign", "Bring it back"],
  ["Borrow a sign", "Bring it back", "Borrow a sign"],
  ["Borrow a sign", "Deal the words", "New sign"],
  ["Deal the words", "New sign"],
]

test "whatever the page has put in the box, Ctrl+Z takes back just what's been typed since" {
  set_time_limit(4m)
  tab = open_page()
  for buttons in replacements {
    tab.type("Your sign", "Rest camp")
    for button in buttons { tab.click(button) }
    (given, is_offered) = (tab.value("Your sign"), tab.is_visible("Bring it back"))
    expect texts_through_undo(tab).all(text => text == given)
    expect tab.is_visible("Bring it back") == is_offered
    for key in ["ctrl+end", "x"] { tab.press_in("Your sign", key) }
    expect texts_through_undo(tab) == List.filled(6, given) + List.filled(6, Text("{given}x"))
  }
}

test "with no borrowing, Ctrl+Z and Ctrl+Shift+Z go through all that's been typed" {
  set_time_limit(2m)
  tab = open_page()
  tab.type("Your sign", mabel)
  tab.click("Manager")
  texts = texts_through_undo(tab)
  expect texts[5] == starlite and texts[11] == mabel
}

test "a sign that's brought back by keyboard can be typed on at once" {
  set_time_limit(2m)
  tab = open_page()
  tab.type("Your sign", mabel)
  tab.click("Borrow a sign")
  tab.press_in("Your sign", "F8")
  tab.press("enter")
  tab.press("x")
  expect tab.value("Your sign") == "{mabel}x"
}
