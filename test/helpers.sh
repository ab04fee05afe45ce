# What the scripts that merge long recordings share.
set -eu

# Names the check that the next commands make. The first of them to fail ends the script, which then
# prints that name.
begin_check() { check_name=$1; }

check_name='setting up'
trap '[ $? = 0 ] || echo "failed: $check_name" >&2' EXIT

# An awk function that writes the time mark for a second. The recordings start at one hour, so that
# the program prints every mark in this same form.
awk_mark='function mark(second) {
  return sprintf("[%02d:%02d:%02d]", 1 + second / 3600, second / 60 % 60, second % 60)
}'

empty_list() { printf '\n# Nothing needs another listen.\n'; }

# Merges the listeners' files into `out`, with any options that are given.
merge() { "$PROGRAM" "$@" listener? > out; }

expect_equal() {
  [ "$1" = "$2" ] || { echo "expected '$2', but got '$1'" >&2; exit 1; }
}
