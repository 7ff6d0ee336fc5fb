// Keeps other tenants' short jobs from putting a claim off for ever.
//
// A short job that ends makes room for a moment, which cancels a notice, and the next one takes the
// room again. So once a grant has been spared while a claim goes on waiting, the claim has had a
// *setback*, and its later notices are *firm*. A firm notice that the plan has no need for just now
// stands anyway, as an *extra* victim.
import ../amounts
import ../ledger { goes_under_minimum, may_take }
import ../usage { Usage, Work }
import ./plan { Brief, Plan, Victim, are_for_claims }
import ./view { View }

// `round` is that of the claim's first setback, and `losses` counts its firm notices that have been
// canceled since.
data Setback { round: Size, losses: Size = 0 }

// A claim's first few changes of victim are likely to be for the better. Once it has lost this many
// firm notices, it's going back and forth, and insists on those that it has.
const losses_before_insisting = 3

pub type Setbacks<Id: Key + Copy + Owned> {
  claims: Map<Id, Setback> = Map(),
  // Each on the terms that it was last chosen on for its claim.
  pub readonly firm: List<Victim<Id>> = [],
  // Counts the calls, since the time may stand still or go back.
  pub readonly round: Size = 0,
  // Requests with lower serial numbers were there in the last round.
  seen: Size = 0,
  // And those below this have seen other work leave since. Until then, no room has come and gone.
  exposed: Size = 0,
}

pub fn Setbacks.empty() -> Setbacks<Id> { Setbacks {} }

// The request has been withdrawn or released.
pub fn Setbacks.note_exit(edit self, request: Id) {
  @claims.swap_remove(request)
  @exposed = @seen
}

// Returns the plan's victims and the extra ones, in an order in which they may all be taken.
pub fn Setbacks.with_firm_notices(
  self,
  plan: Plan<Id>,
  brief: Brief<Id>,
  view: View<Id>,
) -> List<Victim<Id>> {
  proved require are_for_claims(plan.victims, view)
  claim are_for_claims(result, view)

  running = @running(plan, brief, view)
  if running.is_empty() { return plan.victims }
  is_planned = Set.of(plan.victims.map(victim => victim.grant))
  if running.all(victim => is_planned.has(victim.grant)) { return plan.victims }

  var kept = copy view.ledger.held, victims = copy plan.victims, insistent = Set<Id>()
  for victim in victims { usage.subtract(edit kept, view.work_of(victim.grant)) }
  for victim in running {
    if is_planned.has(victim.grant) { continue }
    grant = view.ledger.grants[victim.grant]
    if may_take(grant.work, victim.group, victim.resource, kept, view.tree)
        and not is_in_the_way(grant.work, victim.group, plan, kept, view) {
      usage.subtract(edit kept, grant.work)
      victims.push(victim)
    } else if @claims[victim.request].losses >= losses_before_insisting
        and grant.notice is not none {
      insistent.add(victim.request)
    }
  }

  // A minimum may let either of two grants go but not both, and short jobs may have a claim need
  // each in turn. So one that's going back and forth keeps to its firm notices until they're due.
  if insistent.is_empty() { return victims }
  first = running.filter(victim => insistent.has(victim.request))
  with_first(first, victims, view) else victims
}

// Puts these victims first, and leaves out the others that minimums then forbid. Returns none if
// that would cost another claim a victim that it needs, or one of the first is forbidden itself.
fn with_first<Id: Key + Copy + Owned>(
  first: [Victim<Id>],
  victims: [Victim<Id>],
  view: View<Id>,
) -> List<Victim<Id>>? {
  claim if result is some(found) {
    every victim in found { first.has(victim) or victims.has(victim) }
  }

  is_first = Set.of(first.map(victim => victim.grant))
  claims = Set.of(first.map(victim => victim.request))
  var kept = copy view.ledger.held, allowed = List<Victim<Id>>()
  for victim in first + victims.filter(victim => not is_first.has(victim.grant)) {
    work = view.work_of(victim.grant)
    if may_take(work, victim.group, victim.resource, kept, view.tree) {
      usage.subtract(edit kept, work)
      allowed.push(victim)
    } else if is_first.has(victim.grant) or not (victim.is_extra or claims.has(victim.request)) {
      return none
    }
  }

  allowed
}

// The firm notices that are running, for claims that the plan has room for.
fn Setbacks.running(self, plan: Plan<Id>, brief: Brief<Id>, view: View<Id>) -> List<Victim<Id>> {
  claim are_for_claims(result, view)

  if @firm.is_empty() { return [] }
  is_running = Set.of(brief.earlier)
  var is_placed = List.filled(view.waiting.size, false)
  for at in plan.placed { is_placed[at] = true }
  @firm.filter(victim => {
    is_running.has(victim.grant)
      and @claims.has(victim.request)
      and victim.has_its_claim(view)
      and view.waiting.position(victim.request) is some(at)
      and is_placed[at]
      and (victim.resource is none
        or not brief.repeaters.has(view.waiting.value_at(at).lineage.last()))
  })
}

// Whether a minimum could shield one of the other victims, if this work went before them. `kept` is
// what's held without those.
fn is_in_the_way<Id: Key + Copy + Owned>(
  work: Work,
  group: Size,
  plan: Plan<Id>,
  kept: Usage,
  view: View<Id>,
) -> Bool {
  own_groups = view.tree.nodes[group].lineage.nodes
  any r, amount in work.demand {
    amount > 0 and plan.is_short[r] and work.lineage.nodes.any(node => {
      kept[node][r] < view.ledger.held[node][r]
        and goes_under_minimum(node, work, Size(r), own_groups, kept, view.tree)
    })
  }
}

// Takes in what a call has done: the victims that it has left, and the grants that it has spared.
pub fn Setbacks.end_round(
  edit self,
  victims: [Victim<Id>],
  spared: [Id],
  submitted: Size,
  view: View<Id>,
) {
  @claims.retain((request, _) => {
    view.waiting.get(request) is some(work) and view.is_claim(work)
  })

  @firm = if @claims.is_empty() { [] } else { @firm_among(victims, view) }
  if not spared.is_empty() { @add_setbacks(spared, view) }
  @round += 1
  @seen = submitted
}

// A notice that serves several claims in turn is firm for the oldest, so that newer ones can't keep
// taking it away with them.
fn Setbacks.firm_among(edit self, victims: [Victim<Id>], view: View<Id>) -> List<Victim<Id>> {
  var earlier = Map<Id, Victim<Id>>()
  for victim in @firm {
    edit setback = @claims.get(victim.request) else continue
    grant = view.ledger.grants.get(victim.grant) else continue
    if grant.notice is none { setback.losses += 1 } else { earlier.put(victim.grant, victim) }
  }

  victims.filter_map(victim => {
    was = earlier.get(victim.grant)
    is_later = @claims.get(victim.request) is some(setback)
      and view.ledger.grants[victim.grant].notice is some(given)
      and given.round > setback.round
    if not is_later { return was }
    if was is some(other)
        and view.waiting[other.request].serial < view.waiting[victim.request].serial {
      return other
    }

    Victim { ..victim, is_extra: true }
  })
}

// A plan may swap its claims' victims around, so it's a setback for each claim that could have used
// the room.
fn Setbacks.add_setbacks(edit self, spared: [Id], view: View<Id>) {
  var room = amounts.zeros(view.tree.resource_count)
  for grant in spared { amounts.add(edit room, view.work_of(grant).demand) }
  for request, work in view.waiting {
    could_use_it = any r, amount in work.demand { amount > 0 and room[r] > 0 }
    if could_use_it and work.serial < @exposed and view.is_claim(work) {
      _ = @claims.get_or_insert(request, Setback { round: @round })
    }
  }
}
