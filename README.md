# fairshare
A scheduler that shares several kinds of capacity among a tree of weighted tenants, by dominant
resource fairness. It measures each tenant by the largest fraction that it holds of any resource.
Unused minimums are lent out, and taken back after a timed notice. Room can be reserved for a large
request that keeps being passed over. It has no clock and does no I/O: you tell it what's wanted and
what time it is, and it tells you what to start and stop.

Add this folder to your project with `stet add DIR local/fairshare`.

```stet
import local/fairshare { Scheduler }

fn main() {
  // Tenants, resources and requests are named by types of your choice. The notice is 30 seconds.
  var cluster = Scheduler<Text, Text, Int>.new([("cpu", 8), ("memory", 32)], 30s)
  cluster.add_tenant("science", weight: 2)
  cluster.add_tenant("physics", parent: "science")
  cluster.add_tenant("payroll", minimum: [("cpu", 4), ("memory", 8)])

  now = Clock.now()
  for job in [1, 2] { cluster.submit(job, "physics", [("cpu", 4), ("memory", 8)]) }
  _ = cluster.schedule(now)  // Both are granted, since payroll isn't using its minimum.

  cluster.submit(3, "payroll", [("cpu", 2), ("memory", 4)])
  var next: Moment? = now
  while next is some(time) {
    outcome = cluster.schedule(time)
    for event in outcome.events {
      match event {
        :granted(job) => Console.print("start {job}")
        :noticed(job, deadline) => Console.print("{job} has {deadline - time} to finish")
        :spared(job) => Console.print("{job} can carry on")
        :revoked(job) => Console.print("stop {job}")
        :reserved(job, until) => Console.print("room is kept for {job} for {until - time}")
        :lapsed(job) => Console.print("room is no longer kept for {job}")
      }
    }

    for job in outcome.blocked { Console.print("{job} has to wait for a release") }
    next = outcome.next_deadline  // A real program would wait until then, or for a change.
  }
}
```
That prints `2 has 30s to finish`, `stop 2` and `start 3`. demo/main.stet shares out a ship's weight
and volume.

| Call | What it does |
|-|-|
| `Scheduler.new(capacity, notice, search_limit)` | Starts with no tenants. `search_limit` is optional. |
| `add_tenant(tenant, parent, weight, minimum)` | Adds a tenant. All but its name are optional. |
| `submit(request, tenant, demand, reserve)` | Queues a request for a tenant that has no members. `reserve` is optional, as in `Reserve { patience: 1m, term: 10m }`. |
| `withdraw(request)`, `release(request)` | Drop a waiting request, or give a grant back. |
| `schedule(now)` | Revokes, grants, reserves and gives notice. Call it after changes, and at `next_deadline`. |
| `set_weight`, `set_minimum`, `set_capacity` | Change the setup. Tenants and resources can't be removed. |
| `set_notice(notice)`, `notice()` | Set the notice that's given from now on, or ask what it is. |
| `status(request)`, `held(tenant, resource)`, `free(resource)` | Say how things stand. |

A call that's refused fails with a `Refusal`, and changes nothing. Amounts are any Int from 0 and
weights any from 1, so check numbers from outside with `Amount.of` and `Weight.of`. A notice or a
patience is any Duration from 0 and a term any above 0, which `Notice.of`, `Patience.of` and `Term.of`
check.

## How it decides
- **Grants.** At each level, the next grant goes to the eligible tenant with the smallest dominant
  share divided by weight, or in a tie to the one added first. It gets its oldest eligible request.
  A request that doesn't fit is passed over, so a large one beyond any minimum can wait for ever,
  unless it has a patience.
- **Reservations.** A request is overdue once its patience has passed since the first `schedule` that
  saw it. When a request that isn't a claim is about to be granted, and the turn would be an overdue
  one's if that fit, the overdue one is `reserved` for its term. It's still waiting, and at most one
  is reserved at a time. Other requests are then eligible only if they'd leave its whole demand free,
  in each resource that they ask for. Claims ignore that, and nothing is preempted for it. Reserved
  room counts as free, and toward nobody's share.
- **Lapses.** A reservation ends when its request is granted or withdrawn, with no event of its own.
  Otherwise it has `lapsed` in the first call that reaches its end, or finds the request larger than
  the capacity. That comes after the call's revocations and before its grants. The request keeps its
  place in the queue, and its wait starts again. No reservation begins until a call has granted some
  request that isn't a claim, nor in that call. The call with the lapse counts. So between a lapse and
  the next reservation, one call hands out what's free in the usual order. That doesn't promise room
  to every request that was kept out: one that doesn't fit at its turn in that call may be kept out
  again.
- **Claims.** A request is a claim if it would leave its tenant, or a group above, within its minimum
  in every resource that it asks for. So give a minimum for each resource that the work needs. A
  waiting claim shuts out every request that isn't one, and a member's claim shuts out those that
  rest only on its group's minimum.
- **Preemption.** It happens only for claims, and never just to even out shares. Room is sought in
  three steps:
  1. From grants whose tenant, and each group above, would keep its minimum of all that they use.
  2. Also from grants that are each taken for one resource. The claim has to be short of it, and the
     tenant and each group above keep their minimums of it. They may go under in other resources.
  3. From within the minimums of the claim's own groups, by the same two steps. Such a grant is
     revoked only in a call that grants the claim: if that has to wait, the notices start again.
     If claims that go first leave it no claim, and a reservation then keeps it out, another claim
     from inside that group has to be granted instead.
- **Which grants go.** They go in the reverse of the order that fair sharing would hand them out, or
  if no room is found that way, the largest go first. Any that the others make needless are left out,
  but a notice with an earlier deadline stands if it lets a claim start sooner. A notice that's no
  longer needed or allowed is canceled, unless it's firm and still allowed.
- **Firm notices.** Once a grant has been spared while a claim goes on waiting, later notices for that
  claim are firm. They stand, and are carried out, even if room has come free for the moment, so that
  short jobs can't keep canceling them. They still end if the claim starts without them, ends or is
  blocked, or if a minimum forbids them.
- **Setting the notice.** A notice that's running keeps its deadline, whether the new one is longer or
  shorter. So a claim may still have to wait for a long notice after you've shortened it. In step 3,
  a long notice isn't started again if it would then end sooner. Grants that can't go without it are
  spared at their deadlines, and get their new notice once it would end no sooner than the long one.
- **Blocked claims.** If no step finds room, the claim is listed in `blocked`, and goes on shutting
  others out until enough is released or you withdraw it. That's likeliest when grants are large beside
  the minimums: a lone grant of 10 processors on a minimum of 4 stays. A claim is also blocked if
  `search_limit` runs out before a workable combination of grants is found, or if step 2 would go round
  in a circle, with two tenants stopping each other's work, whether it's revoked or released under
  notice. So is one that needs step 3, if an outsider's claim is blocked ahead of it, or another claim
  would get the room. If that would block all such claims, the first that can be served on its own goes
  ahead.
- **Asking again** at the same time, with nothing changed or due, moves no notice, unless
  `search_limit` cut a search short.
- **Time.** The time that you pass in is believed, even if it's earlier than the last. Deadlines that
  stand are kept. But a notice that's given in a call with a stale time is dated then, so it's cut
  short, and its grant can be revoked at the very next call that has the right time. The same goes
  for a wait or a reservation that starts in such a call.

`schedule` looks at all that's waiting, and while a claim waits, at every grant too, so call it once
for a batch of changes. In bench/main.stet, with 1,000 teams and waves of 100,000 requests, the
slowest call takes about 0.4 s. With waves of 10,000 it takes 0.03 s. Giving a patience to each of
100,000 waiting requests adds about a quarter to a call, or 5 to 10 ms.

## Limits
tests/known_limits.tests has examples of several of these.

- **A job can be stopped for nothing.** If a claim needs two of one tenant's grants and their deadlines
  differ, losing the first can put the second within a minimum. The claim is then blocked.
- **Short jobs can still put a claim off,** if they keep getting it blocked, or if each one's end puts
  the borrower within its group's minimum. Either ends a firm notice. The minimum, the full notice
  and the order of grants win.
- **Your own small jobs can keep your large claim out for ever,** if it stops being a claim whenever
  one runs.
- **A claim on a sibling waits** for as long as claims with smaller shares keep coming.
- **A blocked claim shuts out** even requests for other resources that are free.
- **The guard against circles is easily forgotten.** Setting a minimum or a capacity clears it, even to
  the same amount. So does a withdrawal, or the release of a grant that has no notice, anywhere in the
  claimant's top-level group. If that happens in every round, a circle can go on.
- **Time.** A new claim may inherit a long notice after you've shortened it, and one stale time can cut
  a notice short.

These are slow, and `search_limit` doesn't bound them:

| Case | Size | Time |
|-|-|-|
| Claims on siblings, for uneven amounts of three resources | 100,000 claims in 40 groups | Up to 10 s a call. Most are blocked at first, and the last starts after 25 to 40 notices |
| Claims that trickle in during a notice of 600 s | 100 a second, after 100,000 requests | Up to 3 s a call |
| Blocked claims that are submitted largest first | 10,000 claims, 100,000 grants | 3 minutes in one call, or 0.2 s if they're shuffled |
| Claims that each try many grants that are far smaller | 10,000 of each | 7 to 9 s in one call |
| A claim on a sibling in each of thousands of groups | 5,000 groups, 100,000 grants | 8 to 20 s a call |
| Adding groups to a busy scheduler | 10,000 groups, 200,000 requests | 10 s in all |

## What's proved
It isn't proved that you get your minimum in the end, or that stopping a job helps anyone. Those are
only tested, and the limits above include cases in which they fail.

- **Capacity.** The grants on record, with those under notice, never add up to more than any
  capacity. `held` and `free` are exactly the totals of those grants.
- **Minimums add up.** Those under a parent never come to more than the parent's, or at the top, the
  capacity. The check on a new or changed minimum refuses it only if it would break that.
- **Order.** When a request is granted, no eligible tenant at any level has a smaller weighted
  dominant share, or an equal one and was added earlier, and its tenant has no older request that's
  eligible. Shares are compared exactly, for any amounts and weights. `schedule` leaves nothing
  waiting that's eligible. A request is eligible if it fits, no claim shuts it out, and no
  reservation keeps it out.
- **Claims.** While any claim is waiting, only claims are granted. While one rests on the minimum of a
  group's member, at any depth, only such claims are granted in that group.
- **Notice.** A grant ends only if you release it, or its full notice has run by the times that you
  pass in. A notice runs from the time of the call that gives it, for the length that was set last
  before that call. Nothing is revoked or left under notice unless some claim is waiting.
- **Deadlines.** While a grant stays under notice, its deadline never comes sooner, unless you pass
  in a time from before the notice was given. Even then, the new notice is no shorter. But a grant
  that's spared can get a shorter notice in a later call, which may end before the old one would have.
  `next_deadline` is the earliest of the notices' deadlines and the reservation's end.
- **Setting the notice.** `notice` returns the one that you set last, or else the one that you started
  with. `set_notice` changes nothing else, so every request keeps its status and its deadline.
- **Reserved room.** While a reservation stands, any other request that's granted is a claim, or
  leaves the whole reserved demand free in all that it asks for. So in a call with no claim waiting,
  a request that stays reserved loses none of the room that was gathered for it. No claim is left
  waiting that fits, unless another claim shuts it out.
- **Reservations begin and end.** One begins only for an overdue request that doesn't fit and isn't
  larger than the capacity, when no claim is waiting and something else is eligible. It runs for the
  term from that call. A wait starts in the first call that sees it, and again at a lapse. After a
  call that reaches a reservation's end, or finds its request larger than the capacity, no
  reservation stands. Until then it stays as it is, unless its request is granted or withdrawn. After
  a lapse, none stands until after a call that grants something and leaves no claim waiting.
- **Events.** If you follow the events of `schedule`, you know every request's `status`. Nothing is
  granted, given notice, spared, revoked, reserved or lapsed without its event, and no event is made
  up. Revocations come first in the list, so room is freed before it's granted again.
- **Your calls.** A refused call changes nothing. A request's name is refused as in use exactly when
  it's waiting or granted, with or without a notice or a reservation. Parents, weights, minimums,
  capacities, demands, patiences and terms are recorded as you gave them, and no call changes another
  tenant's weight or minimum.

The proofs are about calls that return, so they don't rule out a panic or an endless loop. They're
checked for the identifier types that this project uses. The claims are on `Scheduler` in
fairshare.stet and on `Scheduler.grant` and `Scheduler.reserve` in steps.stet. Their terms are defined
in rules.stet, core/claims.stet and core/order.stet.

**Checked on every revocation:** that it doesn't cut into a minimum. `schedule` would panic if the
check failed, and that it never does is only tested. It's proved that no revocation gets around the
check. So in a call that returns:
- Each revocation leaves the tenant and each group above their whole minimums, either of all that the
  grant uses, or of one resource that it uses and that a waiting claim asks for. Revocations are
  judged one at a time, with the earlier ones gone.
- The exception is a group, if the same call grants a claim from inside it. That's the claim that the
  grant was taken for, though another will do if a reservation stands or could begin.
- A tenant with no members never loses a grant while it's within its minimum in all that the grant
  uses. It goes under its minimum of a resource only by losing a grant that uses another too.

**Only tested,** by examples and by random runs against a plain model:
- That the resource that a grant is taken for is really short, or was when its firm notice was last
  needed, that the steps are tried in order, and that a group loses no more than its claims need.
- Which grants are put under notice, that the steps allow them all to go, and that they keep their
  deadlines when you ask again.
- That the grants under notice make room for their claims, and that none is given notice or revoked
  needlessly, apart from firm notices. Parts of the search are proved, but not the totals that it works
  from, or what happens when deadlines differ.
- Which notices are firm and when they end, and that short jobs don't put a claim off for ever, within
  the limits above.
- That a grant which waits for a longer notice gets its own in the end, and isn't given one after
  another meanwhile.
- That submitting stopped work again never leads to endless preemption, whether it was revoked or
  released under notice.
- That claims are served in the end unless they're blocked, what's listed in `blocked`, and that
  claims on siblings don't hold each other up for good.
- That `search_limit` bounds the backtracking, that grants which use nothing a claim is short of don't
  use it up, and that with one resource in powers of two, a lone claim among tenants without groups
  finds room whenever there is any.
- That a reservation begins whenever it should, and goes to the request whose turn it would be.
- That the pause after a lapse ends just when a request that isn't a claim is granted.
- That a reservation adds nothing to what's preempted for a claim, and doesn't delay it. Rule 11 in
  NOTES.md has the one rare case in which it can.
- That `granted`, `reserved` and `lapsed` events are listed in the order that things happened.
- That valid setups and requests are accepted, and which refusal the others get.

The random runs vary the notice and `search_limit`, set the notice between calls, turn the clock back,
submit revoked requests again, obey notices, give requests a patience, and promise groups nearly
everything. Some have several groups claim from their siblings at once, or keep short jobs coming. The
scripts in test/ run the benchmarks at their full size, with a time limit.
