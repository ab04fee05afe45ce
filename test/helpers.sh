# What the scripts that merge long recordings share.
set -eu

# Names the check that the next commands make. The first of them to fail ends the script, which then
# prints that name.
begin_check() { check_name=$1; }

check_name='setting up'
trap '[ $? = 0 ] || echo "failed: $check_name" >&2' EXIT

# An awk function that writes the time mark for a second. The recordings start at one hour, so that
# the program prints every mark in this same form.
awk_mark='function mark(second) {
  return sprintf("[%02d:%02d:%02d]", 1 + second / 3600, second / 60 % 60, second % 60)
}'

empty_list() { printf '\n# Nothing needs another listen.\n'; }

# Merges the listeners' files into `out`, with any options that are given.
merge() { "$PROGRAM" "$@" listener? > out; }

expect_equal() {
  [ "$1" = "$2" ] || { echo "expected '$2', but got '$1'" >&2; exit 1; }
}

# Prints WORDS words, with a time on each line if TIMES is 1. Listener 0 is the script itself. Each
# of the others gets one word in eleven wrong, and never the same one as another listener.
transcript() {
  awk -v listener="$1" -v words="$2" -v times="$3" "$awk_mark"' BEGIN {
    seed = 1
    for (at = 0; at < words; at++) {
      line = int(at / 8)
      if (at % 8 == 0) {
        if (times) printf "%s ", mark(line)
        printf "%s:", line % 2 ? "FO" : "CAPT"
      }

      seed = (seed * 75 + 74) % 65537
      word = "w" seed % 500
      if (listener > 0 && at % 11 == 2 * listener) {
        slip = int(at / 11) % 5
        if (slip == 0) word = ""
        if (slip == 1) word = "w" (seed + 1) % 500
        if (slip == 2) word = "[unclear]"
        if (slip == 3) word = word " uh"
        if (slip == 4) word = "(" word ")"
      }

      printf " %s%s", word, at % 8 == 7 ? "\n" : ""
    }
  }'
}
