// `wiring` has a digit for each letter, which is its circuit.
pub fn sockets_of(letters: Str, wiring: Str) -> List<Socket> {
  List.filled_by(letters.size, at => Socket { letter: letters[at], circuit: Int(wiring[at] - '0') })
}

const sockets = sockets_of("NOVACANCY", "123412341")

test "a deal keeps each side's words" {
  deal = Deal.of(sockets, 4, ["VAN"], ["NAY"]) else panic("it was refused")
  expect deal.words(:pink) == ["VAN"] and deal.words(:blue) == ["NAY"]
}

test "a deal needs two full lists of different words that are on the sign" {
  expect Deal.of(sockets, 4, [], []) is none
  expect Deal.of(sockets, 4, ["VAN", "CAN"], ["NAY"]) is none
  expect Deal.of(sockets, 4, ["VAN"], ["VAN"]) is none
  expect Deal.of(sockets, 4, ["VAN"], ["NAVY"]) is none
  expect Deal.of(sockets, 4, ["VAN"], [""]) is none
}

test "a deal has no letter without a circuit, and no circuit without a letter" {
  expect Deal.of(sockets, 3, ["VAN"], ["NAY"]) is none
  expect Deal.of(sockets, 5, ["VAN"], ["NAY"]) is none
}
