half of the teams borrow everything: 88626 events, 0 blocked
nothing has changed: 0 events, 0 blocked
the others claim their minimums: 44063 events, 0 blocked
the notices stand: 0 events, 0 blocked
the deadline comes: 88148 events, 0 blocked
the next deadline comes: 0 events, 0 blocked
teams claim from their siblings: 48000 events, 0 blocked
their deadline comes: 96000 events, 0 blocked
a borrower is within its minimum of memory: 100000 events, 0 blocked
every claim is blocked: 0 events, 100000 blocked
one small grant is in the way: 200000 events, 0 blocked
grants of another resource are in the way: 200000 events, 0 blocked
no patience, nothing fits: 0 events, 0 blocked
no patience, small requests come: 50000 events, 0 blocked
no patience, more come 10 s later: 25000 events, 0 blocked
no patience, another 10 s pass: 0 events, 0 blocked
with a patience, nothing fits: 0 events, 0 blocked
with a patience, small requests come: 50000 events, 0 blocked
with a patience, more come 10 s later: 1 events, 0 blocked
with a patience, another 10 s pass: 25001 events, 0 blocked
a long notice is given: 50000 events, 0 blocked
a short notice is given: 50000 events, 0 blocked
the short notice ends: 50000 events, 0 blocked
the long notice runs on: 0 events, 0 blocked
the long notice ends: 150000 events, 0 blocked
the short notice ends again: 100000 events, 0 blocked
