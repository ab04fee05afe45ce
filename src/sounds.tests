// Listeners who disagree about background sounds, or about where they go among the words.
import random
import ./results { brief, output, words_kept }
import ./samples { with_slips }

test "a shout that everyone wrote isn't lost among the sounds around it" {
  texts: List<Text> = [
    "CAPT: Fire! [sound: bang] [sound: bell]\nFO: Engine two.",
    "CAPT: [sound: bang] Fire! [sound: bell]\nFO: Engine two.",
    "CAPT: [sound: bang] [sound: bell] Fire!\nFO: Engine, uh, two.",
  ]

  expect words_kept(texts) == "Fire! Engine two."
}

test "a word that two of three wrote on opposite sides of one sound isn't lost" {
  texts: List<Text> = [
    "FO: trim five [sound: click] point two units",
    "FO: trim five point [sound: click] two units",
    "FO: trim five [sound: click] two units",
  ]

  expect words_kept(texts) == "trim five point two units"
}

// Long recordings are lined up in pieces, so both kinds are drawn.
test "wherever listeners put their sounds, the words are the ones spoken" (seed: u32) {
  var rng = random.new(seed)
  words = List.filled_by(if seed % 8 == 0 { 300 } else { 1 + rng.below(20) }, at => "w{at}")
  var panel = with_slips(edit rng, words, listeners: 3 + rng.below(3))
  for at in 0..words.size {
    if rng.below(6) > 0 { continue }
    sounds = 1 + rng.below(6)
    for edit heard in panel {
      var point = at + rng.below(3)
      for sound in 0..sounds {
        heard[min(point, words.size - 1)].add(" [sound: s{sound}]")
        if rng.below(4) == 0 { point += 1 }
      }
    }
  }

  expect words_kept(panel.map(heard => heard.join(" "))) == words.join(" ")
}

test "a sound stays matched in the middle of what a listener couldn't make out" {
  (unclear, expected) = each(
    ("[unclear] [sound: bang] d", "(a) [sound: bang] (b c) d / "),
    ("a [sound: bang] [unclear]", "a [sound: bang] (b c d) / "),
  )

  expect brief(["a [sound: bang] b c d", unclear]).starts_with(expected)
}

test "a sound that loses to another is listed, unless its vote already is" {
  texts: List<Text> = [
    "[00:40] CAPT: Gear up. [sound: click]\n[00:45] FO: Roger. [sound: chime]",
    "[00:40] CAPT: Gear up. [sound: click]\n[00:45] FO: Roger.",
    "[00:40] CAPT: Gear up. [sound: stall warning]\n[00:45] FO: Roger. ([sound: horn])",
  ]

  expect output(texts) == """
    [00:40] CAPT: Gear up. [sound: click]
    [00:45] FO: Roger. ([sound: chime])

    # Listen again to 2 passages.
    #
    # From [00:40] to [00:45]
    #   sound disputed after "Gear up.": [sound: click] 67% | [sound: stall warning] 33%
    #
    # From [00:45] to the end
    #   sound doubtful after "Roger.": [sound: chime] 33% | [sound: horn] 17%

    """
}

// Each place has its own sounds, so that a copy from another place can't stand in for a lost one.
test "every sound that anyone noted is in the transcript or on the list" (seed: u32) {
  var rng = random.new(seed), noted = List<Text>()
  var texts = List.filled(1 + rng.below(6), Text())
  for edit text in texts {
    for at in 0..4 {
      sound = "[sound: s{at}-{rng.below(2) * rng.below(3)}]"
      other = "[sound: s{at}-{rng.below(4)}]"
      forms: List<Text> = ["", sound, sound, "({sound})", "\{{sound}|-}", "\{{sound}|{other}}"]
      form = forms[rng.below(forms.size)]
      text.add("w{at} {form} ")
      noted.append([sound, other].filter(each => form.contains(each)))
    }
  }

  printed = output(texts)
  for sound in noted { expect printed.contains(sound) }
}
