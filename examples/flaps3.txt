Captain: Flaps one five
