[00:05] CAPT: Flaps fifty, please.
FO: Flaps fifteen.
[00:12] CAPT: Turn [unclear] four zero.
[00:20] {CAPT|FO}: Is that the (trim) warning?
[00:26] CAPT: [unclear]
