#!/bin/sh
# Merges long recordings in house style, where the listeners typed the same words or different ones.
set -eu

awk 'BEGIN {
  print "CAPT: = Captain:"
  for (at = 0; at < 5000; at++) printf "w%d = x%d = word %d\n", at, at, at
}' > glossary

# Prints a day's recording, with NAME as its speaker and PREFIX before each word's number.
transcript() {
  awk -v name="$1" -v prefix="$2" 'BEGIN {
    for (line = 0; line < 25000; line++) {
      printf "[%02d:%02d:%02d] %s:", 1 + line / 3600, line / 60 % 60, line % 60, name
      for (at = 0; at < 8; at++) printf " %s%d", prefix, (8 * line + at) % 5000
      printf "\n"
    }
  }'
}

# One listener in five writes in house style.
transcript CAPT w > listener1
for listener in 2 3; do transcript Captain x > "listener$listener"; done
for listener in 4 5; do transcript Captain 'word ' > "listener$listener"; done
{ cat listener1; printf '\n# Nothing needs another listen.\n'; } > expected
"$PROGRAM" --house-style --glossary glossary listener? > out
cmp expected out

# Prints 200,000 words with no times. LISTENER names the wrong speaker inside one writing in five.
misnamed() {
  awk -v listener="$1" 'BEGIN {
    printf "CAPT:"
    for (at = 0; at < 66667; at++) {
      number = at % 5000
      if (at % 5 + 1 == listener) printf " word\nFO: %d\nCAPT: x%d", number, number
      else printf " word %d x%d", number, number
    }

    printf "\n"
  }'
}

for listener in 1 2 3 4 5; do misnamed "$listener" > "listener$listener"; done
{ misnamed 0; printf '\n# Nothing needs another listen.\n'; } > expected
"$PROGRAM" --house-style --glossary glossary listener? > out
cmp expected out
