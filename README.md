# fairshare
fairshare decides who gets to use capacity that several tenants share, such as a cluster's processors
and memory, or a ship's weight and volume. You can promise each tenant a minimum. What a tenant isn't
using is lent to the others, and is taken back after a timed notice when it's needed.

The package has no clock and does no I/O. You tell it what's wanted and what time it is, and it tells
you what to start and stop.

## An example
Start a project with `stet new planner tool empty`. In it, run `stet add DIR local/fairshare`, where
DIR is this folder. Put this in src/main.stet, and run `stet run`.

```stet
import local/fairshare { Scheduler }

fn main() {
  // Tenants, resources and requests are named by types of your choice. The notice is 30 seconds.
  var cluster = Scheduler<Text, Text, Int>.new([("cpu", 8), ("memory", 32)], 30s)
  cluster.add_tenant("science", weight: 2)
  cluster.add_tenant("physics", parent: "science")
  cluster.add_tenant("payroll", minimum: [("cpu", 4), ("memory", 8)])

  now = Clock.now()
  for job in [1, 2] { cluster.submit(job, "physics", [("cpu", 4), ("memory", 8)]) }
  _ = cluster.schedule(now)  // Both are granted, since payroll isn't using its minimum.

  cluster.submit(3, "payroll", [("cpu", 2), ("memory", 4)])
  var next: Moment? = now
  while next is some(time) {
    outcome = cluster.schedule(time)
    for event in outcome.events {
      match event {
        :granted(job) => Console.print("start {job}")
        :noticed(job, deadline) => Console.print("{job} has {deadline - time} to finish")
        :spared(job) => Console.print("{job} can carry on")
        :revoked(job) => Console.print("stop {job}")
        :reserved(job, until) => Console.print("room is kept for {job} for {until - time}")
        :lapsed(job) => Console.print("room is no longer kept for {job}")
      }
    }

    for job in outcome.blocked { Console.print("{job} has to wait for a release") }
    next = outcome.next_deadline  // A real program would wait until then, or for a change.
  }
}
```
Physics has borrowed the processors that payroll was promised, so one of its jobs has to make way:
```
2 has 30s to finish
stop 2
start 3
```
demo/main.stet is a longer example, which shares out a ship.

## How it decides
**The smallest share goes first.** Tenants form a tree, and one with members is a *group*. A tenant's
*share* is the largest fraction that it holds of any resource, divided by its weight. This is called
dominant resource fairness. At each level of the tree, the next turn goes to the tenant with the
smallest share, or in a tie to the one added first. Its oldest eligible request is granted whole, and
is a *grant* from then on. A request is *eligible* if it fits in what's free, and none of the rules
below keeps it out.

**Minimums come before shares.** A waiting request is a *claim* if it would leave its tenant, or a
group above, within its minimum of every resource that it asks for. So give a minimum for each
resource that the work needs. While a claim waits, only claims are granted. Inside a group, a claim on
a member's own minimum likewise shuts out those that rest only on the group's.

**Borrowed capacity is taken back for claims,** and never just to even out shares. The grants that
are to go get a *notice*. At its deadline they're *revoked*, and they aren't queued again unless you
submit them. A grant is *spared* if its notice is no longer needed or allowed. The scheduler looks for
room in three steps:
1. It takes grants whose tenants and groups would keep their minimums of all that those grants use.
2. It also takes a grant for one resource that the claim is short of, if the tenant and its groups
   would keep their minimums of that one. They may go under in others.
3. It takes from other members of the claim's own groups in the same two ways, even if a group is
   within its minimum. Such a *claim on a sibling* has grants revoked only when it can start at once.

If no step finds room, the claim is listed in `blocked`, and goes on shutting others out until enough
is released or you withdraw it. That's likeliest when grants are large beside the minimums. For
example, a lone grant of 10 processors on a minimum of 4 is never taken.

Short jobs that come and go could keep canceling a claim's notices. So once a grant has been spared
while a claim goes on waiting, that claim's later notices are *firm*. They're carried out even if room
has come free for the moment.

**A large request can ask for a reservation.** A request that isn't a claim is passed over while it
doesn't fit, which may be for ever. Submit it with `Reserve { patience: 1m, term: 10m }`, and it's
*overdue* after waiting a minute. If it's then about to be passed over, room is *reserved* for it, and
only claims may take that room as it comes free. If it hasn't started after ten more minutes, the
reservation *lapses*, and the others get a turn. One request is reserved at a time, and nothing is
revoked for it.

NOTES.md has the finer rules.

## The calls
| Call | What it does |
|-|-|
| `Scheduler.new(capacity, notice, search_limit)` | Starts with no tenants. The optional `search_limit` bounds the search for work to stop. |
| `add_tenant(tenant, parent, weight, minimum)` | Adds a tenant, perhaps as a member of another. All but its name are optional. |
| `submit(request, tenant, demand, reserve)` | Queues a request for a tenant that has no members. `reserve` is optional. |
| `withdraw(request)`, `release(request)` | Drop a waiting request, or give back one that was granted. |
| `schedule(now)` | Decides what starts and stops. Call it after each batch of changes, and at `next_deadline`. |
| `set_weight`, `set_minimum`, `set_capacity`, `set_notice` | Change the setup. Tenants and resources can't be removed. |
| `status(request)`, `held(tenant, resource)`, `free(resource)`, `notice()` | Say how things stand. |

A call that's refused fails with a `Refusal`, and changes nothing. Amounts and durations can't be
negative, and a weight or a reservation's term has to be above 0. Check numbers from outside with
`Amount.of`, `Weight.of`, `Notice.of`, `Patience.of` and `Term.of`.

## Limits
tests/known_limits.tests has examples of several of these.

- **A job can be stopped for nothing.** If a claim needs two of one tenant's grants and their deadlines
  differ, losing the first can put the second within a minimum. The claim is then blocked.
- **Other tenants' short jobs can still put a claim off for ever.** That happens if they keep getting
  it blocked, or if each one's end puts the borrower within its group's minimum, in which case the claim
  isn't listed as blocked. The minimum, the full notice and the order of grants win.
- **Your own small jobs can keep your large claim out for ever,** if it stops being a claim whenever
  one runs.
- **A claim on a sibling waits** for as long as claims with smaller shares keep coming.
- **A blocked claim shuts out** even requests for other resources that are free.
- **Two tenants can go on stopping each other's work.** The scheduler blocks a claim that would go round
  in such a circle, but it forgets what it has seen whenever you set a minimum or a capacity, even to
  the same amount. It also forgets when anyone in the claim's top-level group withdraws a request, or
  releases a grant that has no notice. If that happens in every round, the circle goes on.
- **Shortening the notice doesn't hurry one that's running,** and a new claim may inherit that one.
- **The time that you pass in is believed,** even if it's earlier than the last. A notice that's given
  with a stale time is cut short, and its grant can be revoked at the very next call.

`schedule` looks at all that's waiting, and while a claim waits, at every grant too. In
bench/main.stet, with 1,000 teams and waves of 100,000 requests, the slowest call takes about 0.4 s.
With waves of 10,000 it takes 0.03 s. Giving a patience to each of 100,000 waiting requests adds about
a quarter to a call, or 5 to 10 ms. These cases are much slower, and `search_limit` doesn't bound them:

| Case | Size | Time |
|-|-|-|
| Claims on siblings, for uneven amounts of three resources | 100,000 claims in 40 groups | Up to 10 s a call. Most are blocked at first, and the last starts after 25 to 40 notices |
| Claims that trickle in during a notice of 600 s | 100 a second, after 100,000 requests | Up to 3 s a call |
| Blocked claims that are submitted largest first | 10,000 claims, 100,000 grants | 3 minutes in one call, or 0.2 s if they're shuffled |
| Claims that each try many grants that are far smaller | 10,000 of each | 7 to 9 s in one call |
| A claim on a sibling in each of thousands of groups | 5,000 groups, 100,000 grants | 8 to 20 s a call |
| Adding groups to a busy scheduler | 10,000 groups, 200,000 requests | 10 s in all |

## What's proved
`stet prove` proves the rules below for every call that returns, with the identifier types that this
project uses. It doesn't rule out a panic or an endless loop.

- **Nothing is overcommitted.** Grants, with those under notice, never add up to more than any
  capacity, and `held` and `free` are exactly their totals.
- **Minimums can all be met.** Those under a parent never add up to more than the parent's, or at the
  top, the capacity.
- **Requests are granted in the order described above,** with shares compared exactly and claims
  first. `schedule` leaves nothing waiting that's eligible.
- **You get your full notice.** A grant ends only if you release it, or its whole notice has run by the
  times that you pass in. Nothing is revoked or left under notice unless a claim is waiting.
- **Deadlines stand.** Setting the notice changes nothing else. While a grant stays under notice, its
  deadline never comes sooner, unless you pass in a time from before that notice was given.
  `next_deadline` is the earliest of the deadlines and the reservation's end.
- **Only a claim takes reserved room.** A reservation begins only for an overdue request that doesn't
  fit, and is gone after the first call that reaches its end. After a lapse, none begins until a call
  has granted something and left no claim waiting.
- **The events tell the whole story.** If you follow them in order, you know every request's `status`.
  Revocations come first, so room is freed before it's granted again.
- **A refused call changes nothing.** Weights, minimums, capacities and requests are recorded as you
  gave them.

One rule is **checked on every revocation**: the tenant and its groups keep their minimums, either of
all that the grant uses, or of one resource that it uses and that a waiting claim asks for. The
exception is a group, in a call that grants a claim from inside it. It's proved that no revocation gets
around this check. `schedule` would panic if the check failed, and that it never does is only tested.

The proved rules are stated on `Scheduler` in fairshare.stet and steps.stet, in terms that rules.stet,
core/claims.stet and core/order.stet define.

## What's only tested
It isn't proved that you get your minimum in the end, or that stopping a job helps anyone. The limits
above include cases in which those fail. `stet test --scripts` checks the following, with examples,
random runs against a plain model, and the benchmarks at their full size:

- The three steps are tried in order, and a grant is taken for one resource only if that one is short,
  or was when its firm notice was last needed.
- The grants under notice make room for their claims, none goes needlessly unless its notice is firm,
  and asking again moves no notice.
- Each claim is served in the end or listed as blocked, even among short jobs, claims on siblings and
  notices of different lengths.
- Submitting stopped work again doesn't lead to endless revocations.
- `search_limit` bounds the backtracking, and grants that are no use to a claim don't use it up.
  With one resource in powers of two and no groups, a lone claim finds room whenever there is any.
- A reservation begins whenever it should, for the request whose turn it would be. It delays no claim,
  apart from the rare case in rule 11 of NOTES.md, and the pause after a lapse ends when it should.
- Grants, reservations and lapses are listed in the order that they happened.
- Valid setups and requests are accepted, and the others get the right refusal.
