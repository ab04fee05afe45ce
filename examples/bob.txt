[00:05] CAPT: Flaps fifteen, please.
FO: Uh, flaps {fifteen ~80|fifty}. [sound: click]
[00:12] CAPT: Turn right heading two four zero.
[00:21] FO: Is that the (trim ~90) warning?
[00:26] CAPT: [sound: horn] [unclear]
