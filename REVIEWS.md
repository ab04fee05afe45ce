# Reviews

## 2027-01-08, at 0cdad95

I read the code, and ran the built command on:
- about 90 handmade panels: odd notation and text, ties, unfinished files, readbacks and glossaries
- 24,000 drawn panels, for wrong names, calls over a sentence, a noisy minority, file and glossary
  order, house style against the usual style, and reading the output back. None failed.
- 24,000 more, with missed turns, unclear turns, early stops and partly misheard writings. The
  smallest of those that came out badly are among the questions below.
- a link, a copy, a pipe from itself, a folder, UTF-16, a file cut short, a full disk and repeated
  options. All were handled as README.md says.
- up to 200,000 words. Five listeners took 2 s with shared times, and 93 s with none shared, some
  slips and some wrong names.

I found three bugs, none of them in house style. Below, ` / ` stands for a new line.

### Bugs

**1. Unfinished files silently erase the rest, if one of their last words is said again later.**

Two files have only the first line of this, and the third has all of it:

    [00:05] CAPT: Flaps fifteen.
    [03:20] FO: Engine fire, number two.
    [03:25] CAPT: Airport is fifteen miles. Shut it down. Declare an emergency.

- Right: the list has `stretch left out after "Flaps fifteen.": 14 words`. README.md promises that
  line for ten or more words, "as when the others' files stop early". With `twenty miles` it's there.
- Got: `[00:05] CAPT: Flaps fifteen.` and `# Nothing needs another listen.` The fire is gone.
- With one short file and the long one, it prints `[00:05] CAPT: Flaps {fifteen.|-}`, though both
  wrote that line alike. The `fifteen` at 03:25, which only one wrote, is plain and isn't listed.

It needs no repeated phrase. The list is also empty if the short files end in `heading two four
zero.`, and the long one goes on `[03:20] FO: Engine fire. / [03:25] CAPT: Shut down number two. We
have four minutes. Request runway zero nine.`

**2. A bracket inside a word or a number splits it, and the pieces vote as whole words.**

| The three files | Got |
|-|-|
| `Trim 5.(2) units`, `Trim 5.2 units`, `Trim 5 units` | `Trim 5 units`, with nothing listed |
| `We are (un)able`, `We are unable`, `We are able` | `We are able`, with nothing listed |
| `Flaps fif(teen)` twice, `Flaps fif(ty)` | `Flaps fif (teen)` |

- Right: the first is refused, with exit 1. NOTES.md says that "a sign or a point before a number in
  brackets" is refused, and `.(2)` is. The others are refused too, or read as one doubtful word.
- In the first two, only one listener of three was sure of `5` or `able`, so neither may be plain and
  off the list. In the third, nobody wrote the word `fif`, which SPEC.md rules out.

**3. Alternatives elsewhere in the stretch make a call go to the wrong speaker, unlisted.**

    TWR: Turn {right|left} / FO: zero / CAPT: zero zero
    TWR: Turn {right|left} / CAPT: zero / FO: zero / CAPT: zero
    TWR: Turn {right|left} / CAPT: zero zero / FO: zero

- Right: `FO: (zero) / CAPT: zero zero`, listed as `placed differently`. This is rule 8 in NOTES.md,
  and README.md's own example of a call. Keeping it changes no word. It's what you get if all three
  type `{left|right}`, or just `left`.
- Got: `CAPT: zero zero zero`, plain. FO's call, which everyone wrote, is gone, and only the tie is
  listed. The same happens with `{left ~70|right}`.

### For the owner to decide

README.md or NOTES.md allows each of these, but each could hurt a user. The first six end with
"Nothing needs another listen."

1. **Missed turns beside a stock word.** `[00:10] CAPT: check / [00:20] FO: check / [00:30] CAPT:
   check`, with one file that lacks the last turn and one that has only that turn. The turn at 00:30
   is lost, though two of three wrote it with the same time.
2. **A wrong name adds a word from minutes later.** `[00:05] CAPT: Heading two four zero.`, the same
   under `FO:`, and the first followed by `[03:20] FO: Runway zero nine.` The result has a plain
   `FO: zero` straight after the heading. You accepted this for a word that's added beside the turn.
3. **Unclear speech that everyone marked can vanish.** `[unclear] Gear up now`, `Gear [unclear] up
   now` and `Gear up now [unclear]` give `Gear up now`.
4. **A minus with a space after it is dropped.** Three files of `Temperature - 5` give
   `Temperature 5`.
5. **Limits that you've settled still lose urgent words.** `FO: Engine fire, shut down number two.`
   is under ten words, so it vanishes if the other two files stop before it. So does `FO: Birds`, if
   two of three wrote it on opposite sides of a shared time.
6. **House style still leaves retyping.** With `15 = fifteen`, three votes for `fifteen` print
   `fifteen`, though the ticket makes no exception (NOTES.md's first question). With
   `CAPT: = Captain:`, `CAPT: Gear up. / Captain: Flaps up.` prints `Captain:`.
7. **A glossary can make a number worse.** With `240 = two four zero`, the hearings `240`,
   `two four zero`, `two five zero`, `two four one` and `two four two` give `two {four|-} (240)`.
   Without it they give `two four (zero)`. Both are listed.
8. **One stray word turns shared stops off.** In the ticket's `Flaps one / five miles at 15`, an `uh`
   in one file brings back `{one|one five}` and `{five|-}`. So does `at fifteen` (NOTES.md's second
   question). The ties are listed.
9. **Those who couldn't make out a turn decide its speaker.** `CAPT: Gear up. / FO: Engine fire. /
   CAPT: Okay` and twice `CAPT: Gear up. [unclear] Okay` give `(Engine fire.)` to a plain `CAPT:`.
   The words are listed, but FO appears nowhere.

## 2027-01-08, a second review, at 546aaeb

The code is the same as above, so I looked elsewhere, and don't repeat those findings. I ran:
- about 90 handmade panels, mostly on missed turns, unshared times, speakers' votes and signs
- 18,000 drawn panels in which listeners miss whole turns, or note one that nobody else did
- 5,500 in which most files are identical, and the rest have a passage repeated, moved, missing,
  unclear or from another recording, at up to 4,000 words. Only repeats and other recordings did harm.
- up to 40 listeners (38 s for 20,000 words), and up to 200,000 words with unfinished files.

I found six more bugs.

### Bugs

**4. A turn that two of three wrote at the same time vanishes, unlisted.** Each listener misses a
different turn, and no word is repeated:

    [00:10] CAPT: Gear up. / [02:10] TWR: Turn left.
    [00:10] CAPT: Gear up. / [01:10] CAPT: Engine fire!
    [01:10] CAPT: Engine fire! / [02:10] TWR: Turn left.

- Right: all three turns, as you get with the times taken out. README.md lets neighboring misses lose
  a word, but it must then be listed. Two of three wrote these between the result's `[00:10]` and
  `[02:10]`, so rule 12 in NOTES.md applies.
- Got: `[00:10] CAPT: Gear up. / [02:10] TWR: Turn left.` and `# Nothing needs another listen.`
- If the fire is FO's, it's kept and listed, but at `[00:10]` and before `Gear up.`
- It isn't rare. I drew 1,016 recordings of 200 turns, where three listeners each missed 5% or 10% of
  the turns and made no other slip. In 119, a word that most of them wrote was nowhere in the output.

**5. Listeners who missed a turn vote on its speaker, and can overrule those who heard it.**

    [00:10] CAPT: Gear up. / [00:40] CAPT: I have control.    (two files)
    [00:10] FO: Gear up. / [00:40] FO: I have control.        (one file)
    [00:10] FO: Gear up.                                      (two files)

- Right: `[00:40] CAPT: I have control.`, by two to one. README.md says that speakers are voted on
  "among those who wrote any of that turn".
- Got: a plain `[00:40] FO: I have control.`, with nothing listed.
- It also removes a doubt that everyone had. Give two files `[00:10] {CAPT|FO}: Gear up. / [00:40]
  {CAPT|FO}: I have control.`, and the third just `[00:10] CAPT: Gear up.` The turn at 00:40 should be
  a listed tie. It's a plain `CAPT:`, with nothing listed.

**6. One file that has its text twice doubles what the other two agree on.**

    seq 200 > a; cp a b; cat a a | sed 's/^100$/[unclear]/' > c

- Right: 1 to 200, once, with the second copy listed as a stretch left out. Two of the three files are
  identical. With `seq 180`, each number does come out once.
- Got: 1 to 134, and then 67 to 200. So 68 words are there twice, all plain but for `{100|-}`, which
  two of three were sure of. The list has those ties and a stretch left out, but doesn't say that
  anything was doubled. With `seq 1000`, and `[unclear]` for each hundredth, it prints 1,933 words.
- It happened to 41 of 784 drawn cockpit recordings of 300 words or more, where just one listener
  repeated all or part of the text, and slipped on one word in twenty.

**7. The minus is dropped from `-(.5)` and `-{.5|.6}`.**

    Trim -(.5)
    Trim -(.5)
    Trim .5

- Right: refused, with exit 1, as NOTES.md says of "a sign or a point before a number in brackets".
  `-(0.5)` is refused, and `(-.5)` gives a listed tie.
- Got: a plain `Trim .5`, with nothing listed, though two of three wrote a negative number.

**8. A time that two of three marked is dropped, if one of them missed the turn before it.**

    [00:10] CAPT: Gear up. / [00:20] FO: Roger. / [05:00] FO: Engine fire!
    [00:10] CAPT: Gear up. / [05:04] FO: Engine fire!
    [00:10] CAPT: Gear up. / [00:20] FO: Roger. / FO: Engine fire!

- Right: `[05:00] FO: Engine fire!`, as you get with `[05:03]`, or if the second file has `Roger.`
  README.md says that a time "is kept where at least half of the panel put a mark".
- Got: `[00:20] FO: Roger. Engine fire!`, with nothing listed. The fire reads as over four minutes
  early.

**9. With unfinished files, one wrong name adds minutes.** This has 90,000 words:

    awk 'BEGIN { s = 1; for (t = 0; t < 15000; t++) {
      printf "[%d:%02d] %s: turn left heading", t / 12, t % 12 * 5, t % 2 ? "FO" : "TWR"
      for (w = 0; w < 3; w++) { s = (s * 75 + 74) % 65537; printf " %d", s % 10 }
      print "" } }' > a
    sed '$s/FO/CAPT/' a > b; head -1 a > c; cp c d

- Right: seconds. It takes 17 s without the wrong name, and 1 s with it if `c` and `d` are complete.
  README.md gives half a minute for 200,000 words with no shared times, and at most three times that.
- Got: 138 s. On a similar panel, each doubling of the length took four times as long. A varied
  vocabulary suffers less, at about 100 s for 200,000 words.

### For the owner to decide

README.md or NOTES.md allows each of these. The first three end with "Nothing needs another listen."

10. **Times can disagree by any amount.** One listener has `[00:20] FO: Check speed.`, one has it at
    `[09:00]`, and the third missed it. It's printed plainly at `[00:20]`. Should a wide gap be listed?
11. **A space turns speech into a comment.** `#2 engine is out` is refused, but `# 2 engine is out`
    and `#Two engine is out` are skipped.
12. **Feet and inches are one word.** `5'`, `5"` and `6'` give a plain `5"`, since quotes are ignored.
13. **Each kind of dash is a different minus.** `-5`, `–5` and `−5` lose to two votes for `5`, though
    that's listed. The glossary line `-5 = –5 = −5` mends it, but only for that number.
