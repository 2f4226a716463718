// Writing or borrowing a sign, and choosing the terms of play.
import test_tabs { css, wait }
import ./helpers { color_of, open_page, stems, test_sign }

with test_tabs

test "a poor sign is refused with a reason as it's typed" {
  set_time_limit(2m)
  tab = open_page()
  tab.type("Your sign", "No vacancy")
  expect tab.has_text(css("#verdict"), "only 5 of our words (ANY, CAN, NAY, VAN, NOVA)")
  expect tab.is_disabled("Deal the words")
  tab.type("Your sign", "Rest camp")
  expect tab.texts(css("#verdict")) == ["8 letters, hiding 10 words."]
}

test "a poor sign is told to be longer just when the board has room for another word" {
  set_time_limit(2m)
  tab = open_page()
  for size in [1, 85, 86, 87, 88, 89, 90] {
    tab.type("Your sign", "Z".repeat(size))
    expect tab.has_text(css("#verdict"), "more kinds of letters.")
    is_advised = tab.has_text(css("#verdict"), "Try a longer sign")
    tab.paste("Your sign", " INN")
    expect is_advised == not tab.has_text(css("#verdict"), "the board holds 90")
  }
}

test "a sign's length is counted without its spare spaces, and decides the advice" {
  set_time_limit(2m)
  poor = "This sign hides only 5 of our words (ANY, CAN, NAY, VAN, NOVA), and two lists need 10."
  tab = open_page()
  for (opening, sevens, refusal) in [
    ("No vacancy", 75, "{poor} Try a longer sign, with more kinds of letters."),
    ("No    vacancy", 75, "{poor} Try a longer sign, with more kinds of letters."),
    ("No vacancy", 76, "{poor} Try a sign with more kinds of letters."),
    ("No vacancy", 79, "{poor} Try a sign with more kinds of letters."),
    ("No vacancy", 80, "That's 91 characters, and the board holds 90."),
  ] {
    tab.type("Your sign", "{opening} {"7".repeat(sevens)}")
    expect tab.texts(css("#verdict")) == [refusal]
  }
}

test "borrowing goes through the sample signs" {
  set_time_limit(2m)
  tab = open_page()
  tab.click("Borrow a sign")
  expect tab.value("Your sign").starts_with("Desert Rose Inn")
  tab.type("Your sign", "")
  tab.click("Borrow a sign")
  expect tab.value("Your sign").starts_with("Starlite Motel")
}

test "borrowing every sample sets nothing aside, and comes round to the untouched page" {
  set_time_limit(2m)
  tab = open_page()
  for opening in [
    "Desert Rose Inn", "The Last Resort", "Lonesome Pines", "Saucer Landing", "Blue Heron Court",
    "Starlite Motel",
  ] {
    tab.click("Borrow a sign")
    expect tab.value("Your sign").starts_with(opening) and not tab.is_visible("Bring it back")
  }

  expect tab.address() == "/"
}

test "the game that's dealt has the sign and the opponent that were chosen" {
  set_time_limit(2m)
  tab = open_page()
  tab.type("Your sign", "Rest camp")
  tab.click("Electrician")
  tab.click("Deal the words")
  expect tab.name_of(css(".neon-sign")) == "A neon sign that says REST CAMP"
  expect tab.texts(css(".word-list h2")) == ["You", "Electrician"]
  expect tab.count(css(".word")) == 10 and tab.count(css(".breaker")) == 8
  expect tab.texts(css(".routes")) == List.filled(10, Text("1 route"))
  expect tab.texts(css(".word-list header p")) == ["5 of 5 lit", "5 of 5 lit"]
  tab.click("New sign")
  expect tab.value("Your sign") == "Rest camp" and tab.is_checked("Electrician")
}

test "Blue can be chosen against a rival, and the choice is kept as the opponent is" {
  set_time_limit(2m)
  tab = open_page()
  expect tab.is_checked("Pink")
  tab.click("Blue")
  tab.reload()
  tab.click("Deal the words")
  expect tab.texts(css(".word-list h2")) == ["Night clerk", "You"]
  tab.reload()
  tab.click("New sign")
  expect tab.is_checked("Blue")
  tab.click("A friend")
  expect not tab.is_visible("Blue")
  tab.click("Deal the words")
  expect tab.address().ends_with("&rival=friend&cuts=")
  tab.back()
  tab.click("Manager")
  expect tab.is_checked("Blue")
}

test "a match can be chosen, has no choice of side, and is kept as the opponent is" {
  set_time_limit(2m)
  tab = open_page()
  expect tab.is_checked("One game")
  tab.click("Blue")
  tab.click("A match")
  tab.reload()
  expect tab.is_checked("A match") and not tab.is_visible("Blue")
  tab.click("Deal the words")
  expect tab.address().ends_with("&rival=clerk&play=match&cuts=")
  expect tab.texts(css(".word-list h2")) == ["You", "Night clerk"]
  tab.reload()
  tab.click("New sign")
  expect tab.is_checked("A match")
}

test "the sign shows off its hidden words, and goes dark while it's too poor" {
  set_time_limit(2m)
  link: Href = "/?sign={test_sign}"
  tab = open_page("{link}")
  first = tab.texts(css(".example-word"))
  wait(3100ms)
  expect first.size == 1 and tab.texts(css(".example-word")) != first
  expect stems().all(at => color_of(tab, at).g > 200)
  tab.type("Your sign", "I")
  expect tab.count(css(".example-word")) == 0
  sign = tab.bounding_box(css("#sign"))
  expect tab.color_at(css("#sign"), sign.width / 2.0, 0.45 * sign.height).r < 80
}
