import web
import ./series { FirstSeed, random_match }

fn link_at(address: Str) -> Link? {
  pairs = web.query_pairs(address)
  Link.read(name => pairs.first_where(pair => pair.0 == name)?.1)
}

// The address that the page puts in place of this one, once it has opened its contest.
fn rewritten(address: Str) -> Text? { "{Link.to_contest(try link_at(address)?.contest()).href()}" }

test "each form of a contest's link reads back as it was written" {
  for rest in [
    "rival=clerk&cuts=7",
    "rival=clerk&side=blue&cuts=",
    "rival=friend&play=match&cuts=7_7_",
    "rival=manager&play=match&deal2=40&cuts=7_",
  ] {
    address = "?sign=REST%20CAMP&deal=1&{rest}"
    expect rewritten(address) == address
  }
}

test "a link with only a sign and a deal is one game between friends" {
  expect rewritten("?sign=Rest+camp&deal=1") == "?sign=REST%20CAMP&deal=1&rival=friend&cuts="
}

test "a link needs a sign, and its contest needs a deal and a sign that can be played" {
  expect link_at("?deal=1&rival=clerk") is none
  for address in [
    "?sign=Rest+camp", "?sign=Rest+camp&deal=x", "?sign=Inn&deal=1", "?sign=&deal=1",
  ] {
    link = link_at(address) else panic("{address} wasn't read")
    expect link.contest() is none
  }
}

test "the front desk's link brings back its sign and choices" (typed: Text, terms: Terms) {
  link = link_at("{Link.to_draft(typed, terms).href()}") else panic("it wasn't read")
  expect link.sign == typed.first_bytes(1000) and link.terms == terms and link.contest() is none
}

test "at any point, a match's links bring back the match and its start" (
  seed: FirstSeed,
  rival: Rival?,
  at: u8,
) {
  states = random_match(seed, rival)
  contest = Contest.series(states[Int(at) % states.size])
  expect link_at("{Link.to_contest(contest).href()}")?.contest() == contest
  expect link_at("{Link.to_start(contest).href()}")?.contest() == Contest.series(states[0])
}
