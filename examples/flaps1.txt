CAPT: Flaps 15
