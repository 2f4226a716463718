// Signs for anyone who'd rather not write their own.
import ./sign { Sign }

// The front desk opens with this one.
pub const starlite =
  "Starlite Motel\nHeated pool * Color TV\nAir conditioned rooms\nTruckers welcome"

pub const signs: List<Text> = [
  starlite,
  "Desert Rose Inn\nClean sheets, cold beer\nElvis almost slept here",
  "The Last Resort\nMotor lodge & diner\nHot pie all night\nNo questions asked",
  "Lonesome Pines\nCabins * Bait * Steaks\nPlease do not feed\nthe night manager",
  "Saucer Landing\nMotel and trailer park\nEarthlings welcome\nFree ice since 1947",
  "Blue Heron Court\nMagic fingers beds\nHoneymoon suite\nLast stop for 90 miles",
]

// Which sample a text puts up in lights, whatever its capitals and spare spaces.
pub fn find(text: Str) -> Int? {
  sign = Sign.read(text) catch _ { return none }
  signs.find_where(sample => sample.upper_ascii() == sign.text())
}

pub fn is_sample(text: Str) -> Bool { find(text) is not none }
