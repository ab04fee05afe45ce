# Ann, microphone 2
[00:05] CAPT: Flaps fifteen, please.
FO: Flaps fifteen. [sound: click]
[00:12] CAPT: Turn left heading two four zero.
[00:20] FO: Is that the (trim) warning?
[00:26] CAPT: [unclear]
