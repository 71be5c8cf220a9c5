# From a transfer orbit up to a geostationary one, in three burns and a trim.
mass 1200000    # 1: the dry mass, in grams
load 950000     # 2: fuel, in grams
engine 3100000  # 3: the main engine's exhaust speed, in millimeters a second
coast 18900     # 4: seconds, to apogee
burn 600000     # 5: millimeters a second
coast 47000     # 6
burn 550000     # 7
coast 64000     # 8
burn 330000     # 9
engine 2200000  # 10: switch to the thrusters
coast 43000     # 11
burn 12000      # 12
