[00:10] FO: Birds!
CAPT: Turn left heading two four zero.
[00:15] TWR: Roger.
