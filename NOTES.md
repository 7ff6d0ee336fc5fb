# Notes

## Open questions about the spec
- Rule 17 clashes with ending a notice that a minimum forbids. Say that a group's minimum is held by
  one member, and its sibling's short jobs take the group over it. The holder gets notice for an
  outsider's claim, and is within the group's minimum again before the deadline. Two such groups, on
  different resources, can take turns for ever, and the claim isn't listed as blocked. The minimum, the
  full notice and the order of grants win here. The last test in tests/short_jobs.tests has a case.
  Should the sibling's job have to wait for the holder's room, and leave the outsider's alone?

## Rules that must always hold
1. Nothing is handed out twice: grants, with those under notice, never add up to more than the
   capacity of any resource.
2. I'm never promised a minimum that can't be met together with everyone else's.
3. At each level, the next grant goes to the eligible tenant with the smallest weighted dominant share.
   While a reservation stands, any other request that isn't a claim is eligible only if it would leave
   the reserved request's whole demand free, in each resource that it asks for.
4. While I wait for something within my minimum, nobody gets ahead of me without such a claim.
5. I never lose a grant before I've had the full notice. That's the notice that was set when mine was
   given, so setting another never moves my deadline.
6. Preemption leaves me my whole minimum of the resource that my grant was taken for, and a grant is
   never taken while I'm within my minimum in every resource that it uses. The only exception is a
   group, in a call that grants a claim from inside it.
7. If I act on the events alone, in order, I know where each request stands and never overcommit.
8. A call that's refused changes nothing.
9. Submitting stopped work again never leads to endless preemption, whether it was revoked or
   released under notice.
10. While room is reserved for me, only a claim can take any of it.
11. Reserved room never keeps a claim waiting, and nothing is preempted to fill it. The only exception
    is a claim that needs room from within its own group's minimum, and that would have stopped being
    a claim by its turn, because the claims that go first use up the minimum that it rested on.
12. A reservation keeps nobody out beyond its term. After a lapse, none begins until a call has granted
    some request that isn't a claim, nor in that call. The call with the lapse counts. That gives the
    others one call's grants in the usual order, and doesn't promise room to each that was kept out.
13. The notice that's given is the one that was set last.
14. Setting the notice grants nothing and takes nothing back. Only a scheduling call does that.
15. Claims on siblings never hold each other up for good when the rules allow one to be served.
16. Asking again at the same time, with nothing changed or due, moves no notice, unless `search_limit`
    cut a search short.
17. While my request stays a claim, other tenants' short jobs can't put it off for ever. The exceptions
    are those below for a claim on a sibling, and that its notices still end whenever it's blocked or a
    minimum forbids them.

## Other rules
- A revoked request isn't queued again. Its name can be used again, as can that of one that's over.
- A request larger than the capacity is refused. One that's waiting when the capacity shrinks stays.
- A request for nothing is granted. A resource with no capacity doesn't count toward a share.
- A tenant with requests or grants can't be given members.
- A minimum is carved out of the parent's, so a larger one is refused even if capacity is spare.
- Capacity can't shrink under what's held or under the minimums.
- Time passes only in `schedule`: a grant past its deadline counts as held until the next call.
- Likewise a reservation stands until a call lapses it, even if its end has passed or the capacity has
  shrunk. If the capacity is put back before that call, it doesn't lapse.
- A reservation that has reached its end lapses even if its request fits by then. The request may
  still be granted in that call, in its usual turn.
- A claim that stops being one, because other claims used up the minimum, is kept out by a reservation
  like any other request. What was freed for it then counts toward the reserved room.
- In rule 11's exception, the group's minimum and the reserved room both come first. The group's grant
  is still taken on time if another claim that was waiting inside the group is granted in that call.
  If none would be, the claim is blocked while a reservation stands or could begin.
- A request that has stopped being a claim by its turn ends the pause after a lapse, like any other.
- A patience belongs to one submission. A name that's submitted again starts a new wait, or has none.
- Even with a notice of 0, a grant is revoked in a later call than the one that gave notice.
- Room is made only for as many of a tenant's claims as fit within the minimum together.
- Grants that are already under notice are chosen first, and keep their deadlines. One that's spared
  and chosen again gets a full new notice, of the length that's set by then.
- So shortening the notice doesn't hurry a claim whose grants are under notice already.
- A claim has a setback when a grant that uses something it asks for is spared while it goes on
  waiting, if any request has been released or withdrawn since a call first saw it. Notices that are
  given in later calls, and that it comes to rely on, are firm. It starts afresh if it stops being a
  claim.
- A firm notice stands, and is carried out, even if its room is free for the moment. It ends if the
  claim starts without it, ends, is blocked or is shut out, or if a minimum forbids it.
- If a minimum lets a firm notice stand or a newly needed grant go, but not both, the firm notice ends.
  Once a claim has lost three, it keeps to those that it has until they're due. So they may not make
  room for it just then, though it isn't listed as blocked.
- A firm notice within the claim's own group's minimum is carried out only in a call that grants the
  claim. Otherwise it starts again with the rest.
- Grants that use nothing a claim is short of don't use up `search_limit`. All claims share the limit,
  so one claim's hard search can leave none for the next.
- If `search_limit` cut a search short, calling `schedule` again with nothing changed may find room
  for that claim, and so move the notices that were given for the claims behind it.
- Among grants that are given notice together, or revoked together, any that the others make needless
  are left out, unless their notices are firm. Those within a group's minimum are spared first, then
  those taken for one resource.
- What a revocation frees is granted in the usual order. So another claim may get it first, even one
  that was blocked or that the revocation made a claim, and some of it may then turn out to be spare.
- A notice with an earlier deadline stands if it lets a claim start sooner. If no claim picks it
  afresh, it has to leave every minimum whole in each resource that's short, and may be within one in
  another resource only if some other grant has to be. No notice is given just to hurry a claim.
- Grants are judged one at a time, with the earlier ones gone: a resource has to be short still, and
  a later grant that's taken for another resource may leave its holder under its minimum of this one.
- To keep rule 9, nothing is taken for one resource for a tenant that has had a grant taken that way
  before, while both it and the loser hold just what they held then. A grant that's released under
  notice counts as taken, as things stood at the last call. That's forgotten once anyone in its
  top-level group withdraws something or releases a grant that isn't under notice, or a minimum or a
  capacity is set.
- A claim in nested groups takes from within their minimums from the top down, and tries both other
  steps at each level before it goes deeper.
- A claim takes from within its own group's minimum only as a last resort, and not while a claim from
  outside the group is blocked ahead of it. It's blocked too if something else would get the room
  first, and claims behind it may then not take from within their groups' minimums either. If that's
  because of a grant that a later claim would take for one resource, the later claim is blocked instead.
- If that leaves no such claim with room, each is tried on its own, in order, and then with other
  choices of grants. The first that would be granted gets its notices, and the rest stay blocked for
  now. Each try that fails uses up as much of `search_limit` as there are tenants, grants and requests.
- While some such claims are blocked that way, the notices for the others stand. They move only if
  they no longer work, or if a change before their deadline lets more claims be served.
- Room isn't set aside for such a claim, so it waits while claims with smaller shares keep coming. If
  the grant that's taken is larger than the claim, anyone may get the rest.
- If the grants for such a claim come due when it wouldn't be granted, they're spared and get a full
  new notice. So do those of such claims behind it, and any notice dated after the time given.
- But a notice isn't started again if it's longer than the one that's set now, and would then end
  sooner. It runs on. Grants that were spared, and would only be spared again while it runs, get their
  new notice in the first call from which it would end no sooner than that one. So their claim may
  start up to one new notice after the long one ends, and meanwhile it isn't listed as blocked.
