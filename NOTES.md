# Notes

## Rules that must always hold
The writings of one glossary entry count as one word, speaker or sound in all of these. README.md
explains the terms, and gives the limits of rules 7 to 10.

1. Every word in the result was written by at least one listener, and no listener's word counts
   toward two words of the result.
2. The reading with the most confidence behind it wins, and a tie is shown as alternatives.
3. A word that everyone doubted stays marked as doubtful.
4. The order of the input files, of a glossary's lines or of the writings on a line never changes the
   outcome, except that house style goes by which writing is first on its line.
5. The result is in the listeners' notation, so the command can read it back.
6. Words are never compared across a time that all the listeners marked. A time that only some marked
   is never a boundary for the others' words.
7. Everything that the result leaves in doubt is on the list for another listen. Each of these is in
   the transcript or on the list:
   - every sound that any listener noted
   - a word that over half of the listeners wrote in one passage, other than as an alternative
   - ten or more words after the end of most files, if those files are just the start of another.
8. A call that every listener wrote for one speaker, between the same shared time marks, isn't lost
   because they placed it at different points in another's sentence.
9. Where everyone wrote the same words in the same turns, disagreeing about who spoke never adds,
   drops or reorders a word.
10. Where files differ only in whole, timed turns that some missed, each turn that most wrote keeps
    its words, time and speaker. A listener who missed a turn has no say in who spoke it. They do vote
    against its words, so a word that the rest doubted can still tie or lose by rule 2.
11. If the panel wrote each glossary entry in only one way, the output is exactly as without a
    glossary.
12. Where everyone typed the same words between two shared time marks, whatever stops a writing in
    one file stops it at that point in all of them.
13. House style changes only how readings are written. It never changes what wins, what's doubtful, a
    percentage, or which points are listed.

## Other rules that a user would notice
- A tie between words that everyone doubted is shown as `{fifteen|fifty}`, with no second mark.
- Case, and punctuation or quotes around a word, are ignored in comparing it. A sign or a point
  before a digit counts, so `-5` isn't `5`.
- A word is spelled as most of its confidence spelled it. Level spellings go by character order.
- Punctuation that stands alone, or just outside a bracket, is dropped.
- In deciding whether a bracket splits a word, each alternative is tried, and spaces just inside the
  brackets are ignored. Only a space, a speaker's colon or square brackets end a word, so `(go),(stop)`,
  `take-(off)` and `10:(30)` are refused.
- `[ ] ( ) { } | ~ : #` can't be part of a word, except for a colon inside a number, which starts with
  a digit after any punctuation. Control characters are refused.
- Alternatives of several words are lined up and voted on a word at a time. So `{all right|right}`
  alone comes out as `{all|-} (right)`.
- Equal shares are exact for up to 16 alternatives, and may be rounded down beyond that.
- Speech before a file's first speaker has an unclear speaker. If nobody names any speaker, the
  result has none, and the list doesn't ask about them.
- `[unclear]` covers the missing words on both sides of it, as far as that listener's next word or
  time mark. Equal marks of unclear speech in a row are written once.
- A single file is a panel of one.
- Only the first mistake in each file is reported. On its line, a split word comes after any other.
- A time that's repeated in a file counts once, at its first place. A time that isn't shared is
  dropped if it isn't later than the one before it in the result, or isn't earlier than a following
  one that most marked exactly.
- Sounds are compared by their descriptions. One that listeners placed at different words may appear
  more than once, as doubtful. A sound only chooses among equally good ways to line up the words.
- A line can end with LF, CR LF, CR or any other line end in Unicode. A byte-order mark is skipped
  at the start of any line.
- The listeners' comments and line breaks aren't kept. A line begins at each time and each new speaker.

When a listener misses a turn, or stops early:
- Doubts, sounds and names are ignored in matching timed turns. Where times have to be exactly equal,
  names have to be too, if any of the turns has a time that nobody else gave it.
- Two turns are never one if some listener wrote both.
- A speaker's vote also ends at a time that half marked but that's dropped, and at a word whose
  writers all missed the turn so far, or have just marked a time of their own.
- A mark followed by `[unclear]`, or by no word that half of the panel has, stays where likeness puts
  it. One that's far from the marks there goes with a near one, if only stray words lie between.
- A file is the start of another if its times, names, words and sounds are, after the last shared
  time. Doubts are ignored, and it may stop inside a phrase that the glossary joins.

When two people talk at once:
- A word is left out whether it lost to silence, to `[unclear]` or to another speaker's word. It isn't
  gathered if it lost to a word of its own speaker, or if any of its alternatives won or tied.
- Words given to `{CAPT|FO}:` or `[unclear]:` aren't gathered, since they aren't one speaker's.
- A kept word belongs to each speaker that the result names for it, except one that all who wrote the
  word ruled out by naming someone else. A kept `[unclear]` isn't a kept word.
- A speaker's left-out `[unclear]` is gathered with their words. If it wins, it's written as
  `([unclear])` and listed as `placed differently`.
- A listener whose `[unclear]` touches any place where a word was put doesn't vote against that word
  in the second vote.
- A call that was written in place of another speaker's kept word goes just before that word.
- A word that loses again is listed beside the winners, or where it was first written if none won.
- To find a word that a match across speakers gave away, each speaker's words are counted over the
  places where the call was put. An item counts as its first word, and a tie in the result as all of
  its words. A stretch is lined up again only once.
- The copies of an extra word are each listener's nearest, as far as its speaker's next word on
  either side that over half of the panel wrote at one place. That word belongs to the name that
  most of them gave it, or to each name in a tie.

Words that the transcript leaves out:
- A left-out word lies at the place where it was lined up, even if it then lost a second vote. A place
  is one vote's worth of words, so a left-out phrase is listed in its own order.
- `{uh|-}` is left out if silence wins there, since `-` isn't a word.
- A speaker's percentage doesn't stand in for that of a word that's spelled the same.
- Of a listener's equally sure copies, the first counts. Only the counted copies choose the spelling.
- `not placed` words at one place are ordered as they're printed, so capitals come first.
- A word that lost to one of the transcript's is at that word, and not in a gap. A left-out
  `[unclear]` doesn't count toward a stretch.
- An `[unclear]` that won at several places in a row, and is written once, is one word at the first
  of them. Words that lost at the others are in the gap after it.
- A word that a second vote kept ends a gap where the transcript puts it.

With a glossary:
- `=` parts two writings, with or without spaces around it, except inside a sound's square brackets.
- A writing is some words, one speaker or one sound. Punctuation alone is an empty writing.
- `15 = 15` is accepted, and does nothing. `No. 2` and `no 2` are one writing, which may run past any
  mark that one of its copies has there.
- A word ends in `.`, `?` or `!` even if quotes follow the mark, or if the mark is just outside its
  round bracket, as in `(one).` A mark that stands alone doesn't stop a writing, and nor does `…`.
- A repeated time stops a writing, as any other does. Naming the same speaker again doesn't, unless
  the doubt about the name changes.
- No shorter writing of several words is looked for inside one that isn't joined. Nor does a word
  inside a longer writing count as found, so `takeoff power` doesn't get another's `take off` joined.
- In deciding whether everyone typed the same words, case, punctuation, doubts, names, times, sounds
  and `[unclear]` are ignored. Alternatives are compared in the order typed, so `{one|-} five` has
  the words of `one five`, but `{one|five}` doesn't. The recording's two ends count as shared times.
- A misheard word is lined up by the letters that the listeners wrote, and not by an entry's other
  writings.
- Each exact spelling counts by itself in choosing what's printed, so `fifteen` and `Fifteen,` don't
  add up against `15`. In a tie, a joined writing is ordered by its words, one at a time.

In house style:
- One listener's first writing is enough, however doubtful, and even as an alternative.
- It has to be among what that vote counts. For a speaker, that's each listener's last name in the
  turn, and a line of several turns is named by its first. For a `not placed` word, it's the counted
  copies.
