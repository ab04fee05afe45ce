# Cockpit terms
15 = fifteen = one five
takeoff = take-off = take off
CAPT: = Captain:
[sound: click] = [sound: switch click]
