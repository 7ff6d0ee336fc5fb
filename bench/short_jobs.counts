among outsiders, at 0: 50000 events, 0 blocked
among outsiders, at 5: 0 events, 0 blocked
among outsiders, at 15: 50001 events, 0 blocked
among outsiders, at 20: 50000 events, 0 blocked
among outsiders, at 30: 50001 events, 0 blocked
among outsiders, at 35: 50000 events, 0 blocked
among outsiders, at 45: 50001 events, 0 blocked
among outsiders, at 50: 0 events, 0 blocked
among outsiders, at 60: 50001 events, 0 blocked
among outsiders, at 65: 50001 events, 0 blocked
among siblings, at 0: 50000 events, 0 blocked
among siblings, at 5: 0 events, 0 blocked
among siblings, at 15: 50001 events, 0 blocked
among siblings, at 20: 50000 events, 0 blocked
among siblings, at 30: 50001 events, 0 blocked
among siblings, at 35: 50000 events, 0 blocked
among siblings, at 45: 50001 events, 0 blocked
among siblings, at 50: 0 events, 0 blocked
among siblings, at 60: 50001 events, 0 blocked
among siblings, at 65: 50001 events, 0 blocked
every grant gets notice: 100000 events, 0 blocked
they all obey: 100000 events, 0 blocked
