// What a side is called, in each place that the page names it.
import ./deal { Side }
import ./rival { Rival }
import ./round { Player, Round }

pub type Name = color(Side) | numbered(Player) | you | rival(Rival)

// Friends go by their colors, except in a match, where they change sides. A person who plays a
// rival is spoken to, and not of.
pub fn name_of(round: Round, side: Side) -> Name {
  match round.rival {
    some(rival) => if round.is_person(side) { :you } else { :rival(rival) }
    none if round.is_in_match => :numbered(if side == round.player_one { :one } else { :two })
    none => :color(side)
  }
}

pub fn Name.heading(self) -> Text {
  match self {
    :color(side) => side.label
    :numbered(:one) => "Player 1"
    :numbered(:two) => "Player 2"
    :you => "You"
    :rival(rival) => rival.title
  }
}

// The name at the start of a sentence.
pub fn Name.subject(self) -> Text {
  if self is :rival(rival) { "The {rival.title.lower_ascii()}" } else { @heading() }
}

// The name later in a sentence.
pub fn Name.object(self) -> Text {
  if self is :you | :rival(_) { @subject().lower_ascii() } else { @subject() }
}

pub fn Name.possessive(self) -> Text {
  if self == :you { "Your" } else { "{@subject()}'s" }
}

// The name with a verb that agrees, as in "You win" and "Blue wins".
pub fn Name.with_verb(self, verb: Str) -> Text {
  if self == :you { "You {verb}" } else { "{@subject()} {verb}s" }
}

// A count can't follow such a name, as it would read "Player 2 50 routes".
pub fn Name.ends_in_number(self) -> Bool { self is :numbered(_) }

// What a screen reader calls a side's list. Against a rival, the list goes by its color.
pub fn list_label(round: Round, side: Side) -> Text {
  owner = if round.rival is none { name_of(round, side) } else { Name.color(side) }
  "{owner.possessive()} words"
}
