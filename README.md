# fairshare
A scheduler that shares several kinds of capacity among a tree of weighted tenants, by dominant
resource fairness. It measures each tenant by the largest fraction that it holds of any resource.
Unused minimums are lent out, and taken back after a timed notice. It has no clock and does no I/O:
you tell it what's wanted and what time it is, and it tells you what to start and stop.

Add this folder to your project with `stet add DIR local/fairshare`.

```stet
import local/fairshare { Scheduler }

fn main() {
  // Tenants, resources and requests are named by types of your choice. The notice is 30 seconds.
  var cluster = Scheduler<Text, Text, Int>.new([("cpu", 8), ("memory", 32)], 30s)
  cluster.add_tenant("science", weight: 2)
  cluster.add_tenant("physics", parent: "science")
  cluster.add_tenant("payroll", minimum: [("cpu", 4), ("memory", 8)])

  now = Clock.now()
  for job in [1, 2] { cluster.submit(job, "physics", [("cpu", 4), ("memory", 8)]) }
  _ = cluster.schedule(now)  // Both are granted, since payroll isn't using its minimum.

  cluster.submit(3, "payroll", [("cpu", 2), ("memory", 4)])
  var next: Moment? = now
  while next is some(time) {
    outcome = cluster.schedule(time)
    for event in outcome.events {
      match event {
        :granted(job) => Console.print("start {job}")
        :noticed(job, deadline) => Console.print("{job} has {deadline - time} to finish")
        :spared(job) => Console.print("{job} can carry on")
        :revoked(job) => Console.print("stop {job}")
      }
    }

    for job in outcome.blocked { Console.print("{job} has to wait for a release") }
    next = outcome.next_deadline  // A real program would wait until then, or for a change.
  }
}
```
That prints `2 has 30s to finish`, `stop 2` and `start 3`. demo/main.stet shares out a ship's weight
and volume.

| Call | What it does |
|-|-|
| `Scheduler.new(capacity, notice, search_limit)` | Starts with no tenants. `search_limit` is optional. |
| `add_tenant(tenant, parent, weight, minimum)` | Adds a tenant. All but its name are optional. |
| `submit(request, tenant, demand)` | Queues a request for a tenant that has no members. |
| `withdraw(request)`, `release(request)` | Drop a waiting request, or give a grant back. |
| `schedule(now)` | Revokes, grants and gives notice. Call it after changes, and at `next_deadline`. |
| `set_weight`, `set_minimum`, `set_capacity` | Change the setup. Tenants and resources can't be removed. |
| `status(request)`, `held(tenant, resource)`, `free(resource)` | Say how things stand. |

A call that's refused fails with a `Refusal`, and changes nothing. Amounts are any Int from 0 and
weights any from 1, so check numbers from outside with `Amount.of` and `Weight.of`.

## How it decides
- **Grants.** At each level, the next grant goes to the eligible tenant with the smallest dominant
  share divided by weight, or in a tie to the one added first. It gets its oldest eligible request.
  A request that doesn't fit is passed over, so a large one beyond any minimum can wait for ever.
- **Claims.** A request is a claim if it would leave its tenant, or a group above, within its minimum
  in every resource that it asks for. So give a minimum for each resource that the work needs. A
  waiting claim shuts out every request that isn't one, and a member's claim shuts out those that
  rest only on its group's minimum.
- **Preemption.** It happens only for claims, and never just to even out shares. Grants go in the
  reverse of the order that fair sharing would hand them out. A notice that's no longer needed, or
  would now cut into a minimum, is canceled.
- **Blocked claims.** A grant isn't taken if that would leave its tenant, or a group above, under its
  minimum in *any* resource that the grant uses. The exception is a group that the claim itself comes
  from. If that leaves too little, the claim is listed in `blocked`, and goes on shutting others out
  until enough is released or you withdraw it. That's likeliest when minimums add up to nearly all the
  capacity, or grants are large beside them. A claim is also blocked if `search_limit` runs out
  before a workable combination of grants is found.

`schedule` looks at all that's waiting, and while a claim waits, at every grant too, so call it once
for a batch of changes. In bench/main.stet, with 1,000 teams and waves of 100,000 requests, the
slowest call takes about 0.6 s. With waves of 10,000 it takes 0.05 s.

## What's proved
- The grants on record, with those under notice, never add up to more than any capacity, and what a
  tenant is said to hold is exactly the total of the grants at or below it.
- The minimums under a parent never add up to more than the parent's, or at the top, the capacity.
  The check on a new or changed minimum refuses it only if it would break that.
- A grant ends only if you release it, or its full notice has run by the times that you pass in. No
  `revoked` event comes sooner. A notice is never backdated, and starts with an event that gives its
  deadline.
- Dominant shares are found and compared exactly, for any amounts and weights.

The proofs are checked for the identifier types that this project uses.

**Checked on every revocation:** that it cuts into no minimum but those of the groups that the plan
names as the claim's own. The check is proved sound, and `schedule` would panic if it failed.

**Only tested,** by examples and by random runs against a plain model: the order of grants, claims
shutting others out, the choice of grants to preempt and of the claim's own groups, that claims are
served in the end unless they're blocked, that the other events match the record, and the lookup of
your names.
