# Notes

## Open questions about the spec
- **The notation.** SPEC.md gives none, so this program has its own, close to that of accident
  reports. If the panel already has one, only src/notation.stet and src/report.stet depend on it.
- **Which time marks are shared?** Here, those that every listener wrote with exactly the same time.
  Other marks are aligned like words, and one is kept where at least half the panel put a mark.
- **Is leaving out a sound a vote against it?** Here it isn't, since a listener who is following the
  speech easily lets one pass. Leaving out a word is a vote against that word.
- **A tie between words that everyone doubted** is shown as `{fifteen|fifty}`, with no second mark.
  Alternatives are themselves a mark of doubt: read back, each counts as half sure at most.

## Rules that must always hold
1. Every word in the result was written by at least one listener.
2. The reading with the most confidence behind it wins, and a tie is shown as alternatives.
3. A word that everyone doubted stays marked as doubtful.
4. The order of the input files never changes the outcome.
5. Everything that the result leaves in doubt is on the list for another listen.
6. Words are never compared across a time mark that all the listeners share.
7. The result is in the listeners' notation, so the command can read it back.
