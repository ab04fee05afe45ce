# Notes

## Open questions about the spec
- **The notation.** SPEC.md gives none, so this program has its own, close to that of accident
  reports. If the panel already has one, only notation, report and review in src/ depend on it.
- **Which time marks are shared?** Here, those that every listener wrote with exactly the same time.
  Other marks are aligned like words, and one is kept where at least half the panel put a mark.
- **Is leaving out a sound a vote against it?** Here it isn't, since a listener who is following the
  speech easily lets one pass. Leaving out a word is a vote against that word.
- **A tie between words that everyone doubted** is shown as `{fifteen|fifty}`, with no second mark.
  Alternatives are themselves a mark of doubt: read back, each counts as half sure at most.

## Rules that must always hold
1. Every word in the result was written by at least one listener.
2. The reading with the most confidence behind it wins, and a tie is shown as alternatives.
3. A word that everyone doubted stays marked as doubtful.
4. The order of the input files never changes the outcome.
5. Everything that the result leaves in doubt is on the list for another listen.
6. Words are never compared across a time mark that all the listeners share.
7. The result is in the listeners' notation, so the command can read it back.

## Other rules that a user would notice
- Case, and punctuation or quotes around a word, are ignored in comparing it. A sign or a point
  before a digit counts, so `-5` isn't `5`. `15` and `fifteen` are different words.
- A word is spelled as most of its confidence spelled it. Level spellings go by character order.
- Punctuation that stands alone, or just after a closing bracket, is dropped.
- `[ ] ( ) { } | ~ : #` can't be part of a word, except for a colon inside a number such as `10:30`.
  Control characters are refused. So is a line that starts with `#` and a digit, as in `#2 engine`.
- Alternatives of several words are lined up and voted on a word at a time. So `{all right|right}`
  alone comes out as `{all|-} (right)`.
- Equal shares are exact for up to 16 alternatives, and may be rounded down beyond that.
- Speech before a file's first speaker has an unclear speaker. If nobody names any speaker, the
  result has none, and the list doesn't ask about them.
- `[unclear]` covers the missing words on both sides of it, as far as that listener's next word or
  time mark. Equal marks of unclear speech in a row are written once.
- Every file is taken to cover the whole recording, so one that stops early votes against the rest.
  A file with only comments is a listener who heard nothing. A single file is a panel of one.
- A time that's repeated in a file counts once, at its first place. A time that isn't shared is
  dropped if it isn't later than the one before it in the result.
- Sounds are compared by their descriptions. One that listeners placed at different words may appear
  twice, as doubtful.
- The listeners' comments and line breaks aren't kept. A line begins at each time and each new speaker.
