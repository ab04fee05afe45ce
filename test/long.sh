#!/bin/sh
# Merges five listeners' transcripts of a long recording, and expects the script that was read out.
. "$(dirname "$0")/helpers.sh"

# Prints the list for `transcript`. Each slip is outvoted, but a wrong or added word is listed if
# three of the five listeners wrote it in one passage. With no times, there's only one passage.
slips_listed() {
  awk -v words="$1" -v times="$2" "$awk_mark"'
    function place(end,    at, text) {
      for (at = end - 3; at < end; at++) if (at >= 8 * passage) text = text " " script[at]
      return text == "" ? "at first" : "after \"" substr(text, 2) "\""
    }

    BEGIN {
      seed = 1
      for (at = 0; at < words; at++) {
        seed = (seed * 75 + 74) % 65537
        script[at] = "w" seed % 500
        slip = int(at / 11) % 5
        if (at % 11 == 0 || at % 11 % 2 || (slip != 1 && slip != 3)) continue
        passage = times ? int(at / 8) : 0
        word = slip == 1 ? "w" (seed + 1) % 500 : "uh"
        key = passage " " word
        if (!(key in listeners)) {
          keys[++count] = key
          passages[count] = passage
          points[count] = place(slip == 1 ? at : at + 1) ": " word
        }

        if (!copies[key, at % 11]++) listeners[key]++
        if (listeners[key] >= 3 && !is_listed[passage]++) listed++
      }

      total = listed < 1000 ? listed : sprintf("%d,%03d", listed / 1000, listed % 1000)
      printf "\n# Listen again to %s passage%s.\n", total, listed == 1 ? "" : "s"
      for (at = 1; at <= count; at++) {
        if (listeners[keys[at]] < 3) continue
        passage = passages[at]
        start = times ? mark(passage) : "the start"
        end = times && 8 * (passage + 1) < words ? mark(passage + 1) : "the end"
        if (!is_headed[passage]++) printf "#\n# From %s to %s\n", start, end
        printf "#   not placed %s %d%%\n", points[at], 20 * listeners[keys[at]]
      }
    }'
}

check_slips() {
  for listener in 1 2 3 4 5; do transcript "$listener" "$1" "$2" > "listener$listener"; done
  { transcript 0 "$1" "$2"; slips_listed "$1" "$2"; } > expected
  merge
  cmp expected out
}

begin_check "slips are outvoted in a day's recording"
check_slips 200000 1

begin_check "slips are outvoted in two hours with no time marks"
check_slips 24000 0

# Prints a day of sentences, each with a call that LISTENER puts at a point of their own. Listener 0
# is the expected result, with the call at the earliest of those points.
crosstalk() {
  awk -v listener="$1" "$awk_mark"' BEGIN {
    for (line = 0; line < 20000; line++) {
      printf "%s CAPT:", mark(line)
      for (at = 0; at < 9; at++) {
        if (listener == 0 && at == 1) printf "\nFO: (call%d)\nCAPT:", line
        if (listener > 0 && at == 1 + (listener + line) % 5) printf "\nFO: call%d\nCAPT:", line
        printf " w%d", at
      }

      printf "\n"
    }
  }'
}

begin_check "calls that are placed differently get a second vote"
for listener in 1 2 3 4 5; do crosstalk "$listener" > "listener$listener"; done
{ crosstalk 0; echo; } > expected
merge
grep -v '^#' out | cmp expected -
expect_equal "$(grep -c '^#   placed differently after "w0": call[0-9]* 100%$' out)" 20000

# Prints TURNS turns of the same words, at LISTENER's own second, and gives one in twenty to the
# other pilot. Listener 0 is the expected result. No turn has a majority of wrong names.
misnamed() {
  awk -v listener="$1" -v turns="$2" "$awk_mark"' BEGIN {
    seed = 1
    for (turn = 0; turn < turns; turn++) {
      seed = (seed * 75 + 74) % 65537
      is_wrong = listener > 0 && seed % 20 == listener
      second = 6 * turn + (listener > 0 ? listener : 3)
      printf "%s ", mark(second)
      printf "%s:", (int(seed / 20) + is_wrong) % 2 ? "FO" : "CAPT"
      for (at = 0; at < 8; at++) {
        seed = (seed * 75 + 74) % 65537
        printf " w%d", seed % 40
      }

      printf "\n"
    }
  }'
}

begin_check "wrong names are outvoted"
for listener in 1 2 3 4 5; do misnamed "$listener" 3000 > "listener$listener"; done
{ misnamed 0 3000; empty_list; } > expected
merge
cmp expected out

begin_check "calls with no names get no second vote, and are listed instead"
for listener in 1 2 3 4 5; do crosstalk "$listener" | sed 's/CAPT://; s/FO://' > "listener$listener"; done
merge
expect_equal "$(grep -c '^#   not placed after "w0": call[0-9]* 100%$' out)" 20000

# Only two of five listeners write as the script does, and one writes each of its words as two. That
# one also gets some wrong, so that the rest have to be lined up by likeness.
awk 'BEGIN {
  print "CAPT: = Captain:"
  for (at = 0; at < 5000; at++) printf "x%d = y%d = word %d = w%d\n", at, at, at, at
}' > glossary

check_glossary() {
  transcript 0 "$1" "$2" > listener1
  cp listener1 listener2
  sed 's/ w/ x/g; s/CAPT/Captain/' listener1 > listener3
  sed 's/ w/ y/g' listener1 > listener4
  transcript 5 "$1" "$2" | sed 's/ w/ word /g; s/(w/(word /g; s/CAPT/Captain/' > listener5
  { cat listener1; empty_list; } > expected
  merge --glossary glossary
  cmp expected out
}

begin_check "a glossary's writings vote together in a day's recording"
check_glossary 200000 1

begin_check "a glossary's writings vote together with no time marks"
check_glossary 24000 0
