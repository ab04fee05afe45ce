# Reviews

## 2027-01-08, at 0cdad95

I read the code, and ran the built command on:
- about 90 handmade panels: odd notation and text, ties, unfinished files, readbacks and glossaries
- 24,000 drawn panels, for wrong names, calls over a sentence, a noisy minority, file and glossary
  order, house style against the usual style, and reading the output back. None failed.
- 24,000 more, with missed turns, unclear turns, early stops and partly misheard writings. The
  smallest of those that came out badly are among the questions below.
- a link, a copy, a pipe from itself, a folder, UTF-16, a file cut short, a full disk and repeated
  options. All were handled as README.md says.
- up to 200,000 words. Five listeners took 2 s with shared times, and 93 s with none shared, some
  slips and some wrong names.

I found three bugs, none of them in house style. Below, ` / ` stands for a new line.

### Bugs

**1. Unfinished files silently erase the rest, if one of their last words is said again later.**

Two files have only the first line of this, and the third has all of it:

    [00:05] CAPT: Flaps fifteen.
    [03:20] FO: Engine fire, number two.
    [03:25] CAPT: Airport is fifteen miles. Shut it down. Declare an emergency.

- Right: the list has `stretch left out after "Flaps fifteen.": 14 words`. README.md promises that
  line for ten or more words, "as when the others' files stop early". With `twenty miles` it's there.
- Got: `[00:05] CAPT: Flaps fifteen.` and `# Nothing needs another listen.` The fire is gone.
- With one short file and the long one, it prints `[00:05] CAPT: Flaps {fifteen.|-}`, though both
  wrote that line alike. The `fifteen` at 03:25, which only one wrote, is plain and isn't listed.

It needs no repeated phrase. The list is also empty if the short files end in `heading two four
zero.`, and the long one goes on `[03:20] FO: Engine fire. / [03:25] CAPT: Shut down number two. We
have four minutes. Request runway zero nine.`

**2. A bracket inside a word or a number splits it, and the pieces vote as whole words.**

| The three files | Got |
|-|-|
| `Trim 5.(2) units`, `Trim 5.2 units`, `Trim 5 units` | `Trim 5 units`, with nothing listed |
| `We are (un)able`, `We are unable`, `We are able` | `We are able`, with nothing listed |
| `Flaps fif(teen)` twice, `Flaps fif(ty)` | `Flaps fif (teen)` |

- Right: the first is refused, with exit 1. NOTES.md says that "a sign or a point before a number in
  brackets" is refused, and `.(2)` is. The others are refused too, or read as one doubtful word.
- In the first two, only one listener of three was sure of `5` or `able`, so neither may be plain and
  off the list. In the third, nobody wrote the word `fif`, which SPEC.md rules out.

**3. Alternatives elsewhere in the stretch make a call go to the wrong speaker, unlisted.**

    TWR: Turn {right|left} / FO: zero / CAPT: zero zero
    TWR: Turn {right|left} / CAPT: zero / FO: zero / CAPT: zero
    TWR: Turn {right|left} / CAPT: zero zero / FO: zero

- Right: `FO: (zero) / CAPT: zero zero`, listed as `placed differently`. This is rule 8 in NOTES.md,
  and README.md's own example of a call. Keeping it changes no word. It's what you get if all three
  type `{left|right}`, or just `left`.
- Got: `CAPT: zero zero zero`, plain. FO's call, which everyone wrote, is gone, and only the tie is
  listed. The same happens with `{left ~70|right}`.

### For the owner to decide

README.md or NOTES.md allows each of these, but each could hurt a user. The first six end with
"Nothing needs another listen."

1. **Missed turns beside a stock word.** `[00:10] CAPT: check / [00:20] FO: check / [00:30] CAPT:
   check`, with one file that lacks the last turn and one that has only that turn. The turn at 00:30
   is lost, though two of three wrote it with the same time.
2. **A wrong name adds a word from minutes later.** `[00:05] CAPT: Heading two four zero.`, the same
   under `FO:`, and the first followed by `[03:20] FO: Runway zero nine.` The result has a plain
   `FO: zero` straight after the heading. You accepted this for a word that's added beside the turn.
3. **Unclear speech that everyone marked can vanish.** `[unclear] Gear up now`, `Gear [unclear] up
   now` and `Gear up now [unclear]` give `Gear up now`.
4. **A minus with a space after it is dropped.** Three files of `Temperature - 5` give
   `Temperature 5`.
5. **Limits that you've settled still lose urgent words.** `FO: Engine fire, shut down number two.`
   is under ten words, so it vanishes if the other two files stop before it. So does `FO: Birds`, if
   two of three wrote it on opposite sides of a shared time.
6. **House style still leaves retyping.** With `15 = fifteen`, three votes for `fifteen` print
   `fifteen`, though the ticket makes no exception (NOTES.md's first question). With
   `CAPT: = Captain:`, `CAPT: Gear up. / Captain: Flaps up.` prints `Captain:`.
7. **A glossary can make a number worse.** With `240 = two four zero`, the hearings `240`,
   `two four zero`, `two five zero`, `two four one` and `two four two` give `two {four|-} (240)`.
   Without it they give `two four (zero)`. Both are listed.
8. **One stray word turns shared stops off.** In the ticket's `Flaps one / five miles at 15`, an `uh`
   in one file brings back `{one|one five}` and `{five|-}`. So does `at fifteen` (NOTES.md's second
   question). The ties are listed.
9. **Those who couldn't make out a turn decide its speaker.** `CAPT: Gear up. / FO: Engine fire. /
   CAPT: Okay` and twice `CAPT: Gear up. [unclear] Okay` give `(Engine fire.)` to a plain `CAPT:`.
   The words are listed, but FO appears nowhere.
