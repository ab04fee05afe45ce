// Listeners who put background sounds at different points among the words.
import ./results { words_kept }

test "a shout that everyone wrote isn't lost among the sounds around it" {
  texts: List<Text> = [
    "CAPT: Fire! [sound: bang] [sound: bell]\nFO: Engine two.",
    "CAPT: [sound: bang] Fire! [sound: bell]\nFO: Engine two.",
    "CAPT: [sound: bang] [sound: bell] Fire!\nFO: Engine, uh, two.",
  ]

  expect words_kept(texts) == "Fire! Engine two."
}

test "nor is a word that two of three wrote, on opposite sides of one sound" {
  texts: List<Text> = [
    "FO: trim five [sound: click] point two units",
    "FO: trim five point [sound: click] two units",
    "FO: trim five [sound: click] two units",
  ]

  expect words_kept(texts) == "trim five point two units"
}
