// What's chosen at the front desk, apart from the sign.
import ./deal { Side }
import ./rival { Rival }

// `side` is the one that was asked for, which is remembered even while it doesn't apply.
pub data Terms { rival: Rival?, is_match: Bool = false, side: Side = :pink }

// Friends decide between themselves who is Pink, and in a match everyone has both sides.
pub fn Terms.offers_side(self) -> Bool { @rival is not none and not @is_match }

pub fn Terms.player_one(self) -> Side {
  if @offers_side() { @side } else { :pink }
}
