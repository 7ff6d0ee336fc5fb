# Notes
README.md explains the words that are used here, and gives the main rules and the limits.

## Rules that must always hold
1. Nothing is handed out twice: grants, with those under notice, never add up to more than the
   capacity of any resource.
2. I'm never promised a minimum that can't be met together with everyone else's.
3. At each level, the next grant goes to the eligible tenant with the smallest weighted dominant share.
4. While I wait for something within my minimum, nobody gets ahead of me without such a claim.
5. I never lose a grant before I've had the full notice, which is the one that was set last before
   mine was given. Setting another moves no deadline, grants nothing and takes nothing back.
6. Preemption leaves me my whole minimum of the resource that my grant was taken for, and a grant is
   never taken while I'm within my minimum in every resource that it uses. The only exception is a
   group, in a call that grants a claim from inside it.
7. If I act on the events alone, in order, I know where each request stands and never overcommit.
8. A call that's refused changes nothing.
9. Submitting stopped work again never leads to endless preemption, whether it was revoked or
   released under notice.
10. While room is reserved for me, only a claim can take any of it. Any other request is eligible only
    if it would leave my whole demand free, in each resource that it asks for.
11. Reserved room never keeps a claim waiting, and nothing is preempted to fill it. The only exception
    is a claim on a sibling that would have stopped being a claim by its turn, because the claims that
    go first use up the minimum that it rested on.
12. A reservation keeps nobody out beyond its term. After a lapse, reservations pause: none begins
    until a call has granted some request that isn't a claim at its turn, nor in that call. The call
    with the lapse counts. That gives the others one call's grants in the usual order, and doesn't
    promise room to each that was kept out.
13. Claims on siblings never hold each other up for good when the rules allow one to be served.
14. Asking again at the same time, with nothing changed or due, moves no notice. The exception is a
    search that `search_limit` cut short, which may then find room and move the notices behind it.
15. While my request stays a claim, other tenants' short jobs can't put it off for ever. The exceptions
    are those below for a claim on a sibling, and that its notices end whenever it's blocked or a
    minimum forbids them.

## Other rules
### Tenants and requests
- A minimum is carved out of the parent's, so a larger one is refused even if capacity is spare.
- Capacity can't shrink under what's held or under the minimums.
- A tenant with requests or grants can't be given members.
- A request larger than the capacity is refused. One that's waiting when the capacity shrinks stays.
- A request for nothing is granted. A resource with no capacity doesn't count toward a share.
- The name of a request that's over can be used again, and brings no patience or wait with it.
- Time passes only in `schedule`. Until the next call, a grant past its deadline counts as held, and a
  reservation stands, even if its end has passed or the capacity has shrunk.
- A notice, a wait or a reservation that starts in a call with a stale time is dated then. Deadlines
  that stand are kept.

### Reservations
- A patience runs from the first call that sees the request, and starts again at a lapse.
- An overdue request is reserved when one that isn't a claim is about to be granted, and the turn would
  be its own if it fit, unless it's larger than the capacity. Reserved room counts as free, and toward
  nobody's share.
- A reservation ends with no event of its own if its request is granted or withdrawn. Otherwise it
  lapses in the first call that reaches its end or finds the request larger than the capacity, after
  that call's revocations and before its grants. It lapses even if the request fits by then. The
  request keeps its place in the queue, so it may still be granted in that call.
- A claim that stops being one, because other claims used up the minimum, is kept out like any other
  request. What was freed for it then counts toward the reserved room.
- In rule 11's exception, the group's grant is still taken on time if another claim that was waiting
  inside the group is granted in that call. If none would be, the claim is blocked while a reservation
  stands or could begin. None could during the pause after a lapse, even if a request is overdue.

### Which grants go
- Room is made only for as many of a tenant's claims as fit within the minimum together.
- Grants that are already under notice are chosen first, and keep their deadlines. The others go in
  the reverse of the order that fair sharing would hand them out. If no room is found that way, the
  largest go first.
- Grants are judged one at a time, with the earlier ones gone: a resource has to be short still, and
  a later grant that's taken for another resource may leave its holder under its minimum of this one.
- Among grants that are given notice together, or revoked together, any that the others make needless
  are left out, unless their notices are firm. Those within a group's minimum are spared first, then
  those taken for one resource.
- A notice with an earlier deadline stands if it lets a claim start sooner. If no claim picks it
  afresh, it has to leave every minimum whole in each resource that's short, and may be within one in
  another resource only if some other grant has to be. No notice is given just to hurry a claim.
- A grant that's spared and chosen again gets a full new notice, of the length that's set by then.
- Even with a notice of 0, a grant is revoked in a later call than the one that gave notice.
- What a revocation frees is granted in the usual order. So another claim may get it first, even one
  that was blocked or that the revocation made a claim. Anyone may get what the claims leave over.
- All claims share `search_limit`, so one claim's hard search can leave none for the next, which is
  then blocked. Grants that use nothing a claim is short of don't use it up.
- To keep rule 9, nothing is taken for one resource for a tenant that has had a grant taken that way
  before, while both it and the loser hold just what they held then. A grant that's released under
  notice counts as taken, as things stood at the last call. README.md's limits say when that's
  forgotten.

### Firm notices
- A claim has a setback when a grant that uses something it asks for is spared while it goes on
  waiting, if any request has been released or withdrawn since a call first saw it. Notices that are
  given in later calls, and that it comes to rely on, are firm. It starts afresh if it stops being a
  claim.
- A firm notice ends if the claim starts without it, ends, is blocked or is shut out, or if a minimum
  forbids it.
- If a minimum lets a firm notice stand or a newly needed grant go, but not both, the firm notice ends.
  Once a claim has lost three, it keeps to those that it has until they're due. So they may not make
  room for it just then, though it isn't listed as blocked.

### Claims on siblings
- A claim in nested groups takes from within their minimums from the top down, and tries both other
  steps at each level before it goes deeper.
- It takes nothing from within its group's minimum while a claim from outside the group is blocked
  ahead of it. It's blocked too if something else would get the room first, and claims behind it may
  then not take from within their groups' minimums either. If that's because of a grant that a later
  claim would take for one resource, the later claim is blocked instead.
- If that leaves no such claim with room, each is tried on its own, in order, and then with other
  choices of grants. The first that would be granted gets its notices, and the rest stay blocked for
  now. Each try that fails uses up as much of `search_limit` as there are tenants, grants and requests.
- While some such claims are blocked that way, the notices for the others stand. They move only if
  they no longer work, or if a change before their deadline lets more claims be served.
- Room isn't set aside for such a claim. If its grants come due when it wouldn't be granted, they're
  spared and get a full new notice, even if theirs was firm. So do those of such claims behind it, and
  any notice dated after the time given.
- But a notice isn't started again if it's longer than the one that's set now, and would then end
  sooner. It runs on. Grants that were spared, and would only be spared again while it runs, get their
  new notice in the first call from which it would end no sooner than that one. So their claim may
  start up to one new notice after the long one ends, and meanwhile it isn't listed as blocked.
