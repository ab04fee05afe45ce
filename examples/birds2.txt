[00:10] CAPT: Turn left heading
FO: Birds!
CAPT: two four zero.
[00:15] TWR: Roger.
