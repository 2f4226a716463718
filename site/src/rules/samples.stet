// Signs for anyone who'd rather not write their own.
pub const signs: List<Text> = [
  "Starlite Motel\nHeated pool * Color TV\nAir conditioned rooms\nTruckers welcome",
  "Desert Rose Inn\nClean sheets, cold beer\nElvis almost slept here",
  "The Last Resort\nMotor lodge & diner\nHot pie all night\nNo questions asked",
  "Lonesome Pines\nCabins * Bait * Steaks\nPlease do not feed\nthe night manager",
  "Saucer Landing\nMotel and trailer park\nEarthlings welcome\nFree ice since 1947",
  "Blue Heron Court\nMagic fingers beds\nHoneymoon suite\nLast stop for 90 miles",
]
