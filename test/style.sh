#!/bin/sh
# Merges long recordings in house style, where the listeners typed the same words or different ones.
. "$(dirname "$0")/helpers.sh"

awk 'BEGIN {
  print "CAPT: = Captain:"
  for (at = 0; at < 5000; at++) printf "w%d = x%d = word %d\n", at, at, at
}' > glossary

# Prints a day's recording, with NAME as its speaker and PREFIX before each word's number.
written_as() {
  awk -v name="$1" -v prefix="$2" "$awk_mark"' BEGIN {
    for (line = 0; line < 25000; line++) {
      printf "%s %s:", mark(line), name
      for (at = 0; at < 8; at++) printf " %s%d", prefix, (8 * line + at) % 5000
      printf "\n"
    }
  }'
}

begin_check "one listener's first writings are printed for a panel of five"
written_as CAPT w > listener1
for listener in 2 3; do written_as Captain x > "listener$listener"; done
for listener in 4 5; do written_as Captain 'word ' > "listener$listener"; done
{ cat listener1; empty_list; } > expected
merge --house-style --glossary glossary
cmp expected out

# Prints 200,000 words with no times. LISTENER names the wrong speaker inside one writing in five.
misnamed() {
  awk -v listener="$1" 'BEGIN {
    printf "CAPT:"
    for (at = 0; at < 66667; at++) {
      number = at % 5000
      if (at % 5 + 1 == listener) printf " word\nFO: %d\nCAPT: x%d", number, number
      else printf " word %d x%d", number, number
    }

    printf "\n"
  }'
}

begin_check "wrong names inside writings add no word"
for listener in 1 2 3 4 5; do misnamed "$listener" > "listener$listener"; done
{ misnamed 0; empty_list; } > expected
merge --house-style --glossary glossary
cmp expected out
