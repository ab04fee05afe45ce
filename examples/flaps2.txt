Captain: Flaps fifteen
