# Reviews

## 2027-01-07: four bugs
I tried about ten million random runs through the public calls, with nested groups, one to three
resources, reservations, a changing notice and resubmitted work. Each was followed to its end, by
calling only at `next_deadline` or by polling. I also timed clusters of up to 100,000 grants and
10,000 groups. Nothing panicked.

Below, the notice is 30 s, weights are 1, and tenants and jobs come in the order given. Bugs 1 and 2
have 6 cpu, and the groups G (minimum 2) and H (minimum 4). G's members are g0 (no minimum) and g
(minimum 2). H's are h0 (no minimum) and h (minimum 4).

### 1. Claims that could be served are all blocked, and the scheduler stands still
- **Input.** g0 holds x1 (2 cpu), and h0 holds y1 (3) and y2 (1). Then g0 submits x2 (1), g submits
  g1 (1), and h submits h1 (2) and h2 (2). Schedule at 0.
- **Right answer.** x1 gets notice, and g1 starts at 30. Step 3 allows it: no claim is blocked ahead
  of g1, and g1 would get the room, as releasing x1 by hand shows. Without x2, which isn't even a
  claim, all three claims start at 30. Without h2, g1 does.
- **What it did.** No event, no `next_deadline`, and `blocked` is g1, h1 and h2. It's the same a day
  later. g and h get none of their minimums, and everyone else is shut out until someone releases or
  withdraws. About 1 in 400 random runs with two or three such groups ended like this.

### 2. A notice starts again for ever, and its claim is never served or listed as blocked
- **Input.** g0 holds x1 (1 cpu) and x2 (1), and h0 holds y (3). Then g submits g1 (2), and h submits
  h1 (4) and h2 (2). Schedule at 0, and then at each `next_deadline`, with no other change.
- **Right answer.** x2 is revoked at 30 and g1 starts, as it does if x2 is released by hand.
  README.md says that claims are served in the end unless they're blocked.
- **What it did.** x2 gets notice until 30. At each deadline it's spared and gets a new notice, which
  I followed for 2,880 deadlines. `blocked` is only ever h1 and h2, and g1 never starts.
- A call at 10 instead spares x2 and lists all three as blocked, with no `next_deadline`. Another
  call at 10 gives x2 notice again. So the open question in NOTES.md can cost a tenant its minimum.

### 3. A job is stopped for nothing, and that leaves its claim blocked
- **Input.** There are 5 cpu and 9 memory, and amounts are (cpu, memory). The minimums are (2, 4) for
  A, (0, 2) for B and (0, 1) for C. B holds b1 (0, 1), b2 (2, 1) and b3 (2, 1), and C holds (0, 5).
  At 0, A submits a1 (1, 2) and a2 (1, 0): a2 starts, and b3 gets notice until 30. At 20, A submits
  a3 (0, 1): it starts, and b1 gets notice until 50. Schedule at 30, and at 50.
- **Right answer.** a1 starts by 50, or else b3 isn't stopped. README.md says that no grant is revoked
  needlessly. If the call at 30 is left out, the one at 50 revokes b1 and b3, and grants a1.
- **What it did.** At 30 it revokes b3, spares b1, grants nothing and lists a1 as blocked, with no
  `next_deadline`. b3's work is lost, its room stands idle, and a1 shuts everyone out.

### 4. Claims on siblings take minutes at the benchmark's size
- **Input.** Take `build(400_000)` from bench/main.stet, without the `/ 2` in the teams' minimums.
  Submit 100,000 requests for the first 12 teams of each department, and schedule. Submit 100,000 for
  the other 13, and schedule at each `next_deadline`. Teams are drawn at random, and each request is
  for 1 to 8 of each of the three resources.
- **Right answer.** Calls of under a second, and a notice or two in all. README.md gives 0.3 s for
  this size. A like run with one resource takes 0.7 s, and serves every claim after one notice.
- **What it did.** 26 calls took 171 s, and up to 13 s each (21 s in a like run). The first listed
  99,668 requests as blocked, and the last claim started after 25 notices. With the `/ 2` left in, it
  took 70 s and 8 notices.

### Named gaps that could hurt, for the owner to decide
- **A shorter notice can leave a new claim waiting for the old one.** A job has notice until 600 for
  A's claim. The notice is set to 30 s, A withdraws, and C claims at 10. C waits until 600. But with a
  call between the withdrawal and C's claim, the job is spared and then gets notice until 40.
- **A claim on a sibling waits for as long as smaller shares keep claiming.** With an outsider's
  claim coming every 20 s for half an hour, a claim of 1 cpu waited 1,810 s, on a notice of 30 s.
- **A blocked claim stops work on other resources.** Behind a lone grant of 10 cpu on a minimum of 4,
  a claim of 1 cpu also kept out a request for memory alone, all of which was free.
- **One stale time cuts a notice short.** With calls at 1000, 0 and 1001, a notice of 600 s that was
  given in the second ended in the third.
- **Many tiny grants are slow.** 10,000 claims that each try 10,000 of them took 7 s in one call.
