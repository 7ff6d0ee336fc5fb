# Reviews

Bugs 1, 2, 5, 6 and 7 have since been fixed. README.md gives what remains as limits.

## 2027-01-07: four bugs
I tried about ten million random runs through the public calls, with nested groups, one to three
resources, reservations, a changing notice and resubmitted work. Each was followed to its end, by
calling only at `next_deadline` or by polling. I also timed clusters of up to 100,000 grants and
10,000 groups. Nothing panicked.

Below, the notice is 30 s, weights are 1, and tenants and jobs come in the order given. Bugs 1 and 2
have 6 cpu, and the groups G (minimum 2) and H (minimum 4). G's members are g0 (no minimum) and g
(minimum 2). H's are h0 (no minimum) and h (minimum 4).

### 1. Claims that could be served are all blocked, and the scheduler stands still
- **Input.** g0 holds x1 (2 cpu), and h0 holds y1 (3) and y2 (1). Then g0 submits x2 (1), g submits
  g1 (1), and h submits h1 (2) and h2 (2). Schedule at 0.
- **Right answer.** x1 gets notice, and g1 starts at 30. Step 3 allows it: no claim is blocked ahead
  of g1, and g1 would get the room, as releasing x1 by hand shows. Without x2, which isn't even a
  claim, all three claims start at 30. Without h2, g1 does.
- **What it did.** No event, no `next_deadline`, and `blocked` is g1, h1 and h2. It's the same a day
  later. g and h get none of their minimums, and everyone else is shut out until someone releases or
  withdraws. About 1 in 400 random runs with two or three such groups ended like this.

### 2. A notice starts again for ever, and its claim is never served or listed as blocked
- **Input.** g0 holds x1 (1 cpu) and x2 (1), and h0 holds y (3). Then g submits g1 (2), and h submits
  h1 (4) and h2 (2). Schedule at 0, and then at each `next_deadline`, with no other change.
- **Right answer.** x2 is revoked at 30 and g1 starts, as it does if x2 is released by hand.
  README.md says that claims are served in the end unless they're blocked.
- **What it did.** x2 gets notice until 30. At each deadline it's spared and gets a new notice, which
  I followed for 2,880 deadlines. `blocked` is only ever h1 and h2, and g1 never starts.
- A call at 10 instead spares x2 and lists all three as blocked, with no `next_deadline`. Another
  call at 10 gives x2 notice again. So the open question in NOTES.md can cost a tenant its minimum.

### 3. A job is stopped for nothing, and that leaves its claim blocked
- **Input.** There are 5 cpu and 9 memory, and amounts are (cpu, memory). The minimums are (2, 4) for
  A, (0, 2) for B and (0, 1) for C. B holds b1 (0, 1), b2 (2, 1) and b3 (2, 1), and C holds (0, 5).
  At 0, A submits a1 (1, 2) and a2 (1, 0): a2 starts, and b3 gets notice until 30. At 20, A submits
  a3 (0, 1): it starts, and b1 gets notice until 50. Schedule at 30, and at 50.
- **Right answer.** a1 starts by 50, or else b3 isn't stopped. README.md says that no grant is revoked
  needlessly. If the call at 30 is left out, the one at 50 revokes b1 and b3, and grants a1.
- **What it did.** At 30 it revokes b3, spares b1, grants nothing and lists a1 as blocked, with no
  `next_deadline`. b3's work is lost, its room stands idle, and a1 shuts everyone out.

### 4. Claims on siblings take minutes at the benchmark's size
- **Input.** Take `build(400_000)` from bench/main.stet, without the `/ 2` in the teams' minimums.
  Submit 100,000 requests for the first 12 teams of each department, and schedule. Submit 100,000 for
  the other 13, and schedule at each `next_deadline`. Teams are drawn at random, and each request is
  for 1 to 8 of each of the three resources.
- **Right answer.** Calls of under a second, and a notice or two in all. README.md gives 0.3 s for
  this size. A like run with one resource takes 0.7 s, and serves every claim after one notice.
- **What it did.** 26 calls took 171 s, and up to 13 s each (21 s in a like run). The first listed
  99,668 requests as blocked, and the last claim started after 25 notices. With the `/ 2` left in, it
  took 70 s and 8 notices.

### Named gaps that could hurt, for the owner to decide
- **A shorter notice can leave a new claim waiting for the old one.** A job has notice until 600 for
  A's claim. The notice is set to 30 s, A withdraws, and C claims at 10. C waits until 600. But with a
  call between the withdrawal and C's claim, the job is spared and then gets notice until 40.
- **A claim on a sibling waits for as long as smaller shares keep claiming.** With an outsider's
  claim coming every 20 s for half an hour, a claim of 1 cpu waited 1,810 s, on a notice of 30 s.
- **A blocked claim stops work on other resources.** Behind a lone grant of 10 cpu on a minimum of 4,
  a claim of 1 cpu also kept out a request for memory alone, all of which was free.
- **One stale time cuts a notice short.** With calls at 1000, 0 and 1001, a notice of 600 s that was
  given in the second ended in the third.
- **Many tiny grants are slow.** 10,000 claims that each try 10,000 of them took 7 s in one call.

## 2027-01-07, second review: four more bugs
The first review looked at runs that come to rest. I looked at work that never stops: jobs that finish
and come back, jobs that obey their notice, and claims that trickle in during a long one. I made about
eight million short random runs and 29,000 long ones with finishing jobs, which showed no new bug and
no panic. Bugs 5 to 7 were built by hand. I also added the package to another project, with optionals,
tuples, lists, variants and records as names, and timed uneven demands and up to 100 resources.

Below, the notice is 30 s unless it's given, weights are 1, and tenants and jobs come in the order
given. None of the bugs needs groups. Schedule after each change, and at each `next_deadline`.

### 5. Other tenants' short jobs keep a claim from its minimum for ever
- **Input.** There are 3 cpu and 3 memory, and amounts are (cpu, memory). The minimums are (2, 2) for
  A, (1, 0) for B, (0, 1) for C and none for X. X holds x1 (1, 0) and x2 (0, 1). B submits a job of
  (1, 0) at 0, 30, 60 and so on, and C one of (0, 1) at 15, 45, 75 and so on. Each is released after
  20 s. At 0, once B's first has started, A submits a (2, 2).
- **Right answer.** X's grants are taken, and a starts within a notice or two. All the minimums can be
  met at once, and step 1 allows both grants to go. SPEC.md guarantees minimums, and README.md says
  that claims are served in the end unless they're blocked.
- **What it did.** x1 gets notice at 0 and is spared at 20. x2 gets notice at 15 and is spared at 35.
  That repeats: in a day X got 5,760 notices and lost nothing. a never started, and was never listed
  as blocked. Unlike bugs 1 and 2, this needs no claim on a sibling.

### 6. Jobs that obey their notice and come back stop each other for ever
- **Input.** Take the tenants and jobs of `after_one_circle` in tests/circles.tests, as far as the
  first notices. From then on, release each job 10 s after it gets notice, as one that has saved its
  work would. Schedule, submit it again, and schedule.
- **Right answer.** It comes to rest, as it does at 60 if the jobs ignore their notices and are
  revoked. Rule 9 in NOTES.md says that submitting stopped work again never leads to endless preemption.
- **What it did.** a's two jobs and b's two put each other under notice in turn, for all of the 1,000
  rounds that I followed. None of them ran for more than 10 s, and nothing was listed as blocked.

### 7. A request that never fits keeps a small one out for ever
- **Input.** There are 4 cpu. The minimums are 3 for A, none for B or C, and 1 for D. D holds 1 cpu
  for good. A submits a job of 3 cpu every 600 s from 0, and releases each after 300 s. At 0, once those
  have started, B submits L (4 cpu, patience 60 s, term 480 s), and C submits S (1 cpu).
- **Right answer.** S starts in one of A's pauses, as it does at 300 if L has no patience. Rule 12 in
  NOTES.md, which the owner asked for, says that requests that never fit can't keep the others out
  for ever.
- **What it did.** L is reserved at 300, lapses at 780 while A's job is running, and is reserved again
  at 900. In a day L had 144 reservations, and S never started, though 3 cpu stood idle half the time.
  Each step follows README.md's rules on reservations, so the owner may have to choose which gives way.

### 8. Calls take seconds each when claims trickle in during a ten-minute notice
- **Input.** There's 140,000 of each of three resources, and the notice is 600 s. 1,000 tenants each
  have a minimum of 140 of each. At 0, the first 500 submit 100,000 requests, each for 1 to 8 of one
  resource. In each second from 1 to 600, the other 500 submit 100 requests, each for 1 to 4 of one
  resource. Tenants, resources and amounts are drawn at random. Schedule once a second until 1200.
- **Right answer.** Calls of about 0.3 s at most, which README.md gives for this size. If all 60,000
  are submitted at 1, the slowest call takes 0.17 s, and all of them together take 63 s.
- **What it did.** The calls took 716 s, and up to 3.4 s each. From 600 to 800 they averaged 1.7 s, so
  a caller on a real clock would fall behind its deadlines.

### Named gaps that could hurt, for the owner to decide
- **A tenant's own small jobs can keep its large claim out for ever.** Of 8 cpu, A's minimum is 4, and
  B holds seven jobs of 1. A claims 4, and runs a job of 1 for 5 s in every 20. Each one ends the claim
  and cancels B's notices. In a day B got 12,963 notices, and the large job never started, even with a
  patience of 0.
- **The guard against circles is easily forgotten.** Bug 6's jobs also go round for ever when they're
  revoked, if `set_capacity` is called with an unchanged amount in each round. So they do if all the
  tenants share a top-level group, and c withdraws an unrelated request in each round.
- **Blocked claims can take minutes if they're submitted largest first.** L holds one grant of
  200,000,000 on a minimum of 1. S holds 100,000 grants of 100, which is 100 over its minimum. Nothing
  is free, and A's minimum is all the rest. A claims each amount from 1,000 to 10,999, and all are
  blocked. One call took 178 s with the largest first, 0.2 s shuffled, and 0.04 s with the smallest first.
- **Thousands of groups are slow.** With 100,000 grants of one resource, and a member of each group
  claiming from its sibling, a call took 0.2 s with 100 groups, 1.5 s with 1,000 and 8 s with 5,000.
  Adding 10,000 groups of one member to a scheduler with 200,000 requests took 10 s.
