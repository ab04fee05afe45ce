[00:10] CAPT: Turn left heading two four zero.
FO: Birds!
[00:15] TWR: Roger.
