// Decides what becomes of the victims whose deadlines have come.
//
// A transfer goes ahead only if its claim would be granted in the same call. If one wouldn't, it
// waits, and so do those behind it. An extra victim, which the plan has no need for just now, goes
// only if its claim would otherwise be left waiting, and never holds up one that's needed.
import ../amounts
import ../usage { Work }
import ./cutbacks { Cutback }
import ./plan { Victim }
import ./rehearsal { are_claims, first_taken_for, grant_after, place_of, rehearse }
import ./view { View }

// What becomes of a plan's victims at a deadline.
pub data Settlement<Id: Key + Copy + Owned> {
  to_revoke: List<Victim<Id>> = [],
  // The transfers that have to wait. Their notices are to start again together, or they might go on
  // coming due one at a time for ever.
  to_restart: List<Id> = [],
  // By group. It's empty unless a reservation could keep a request out.
  stand_ins: Map<Size, Id> = Map(),
}

// Whether each transfer's claim, or a stand-in for it, has been granted. `left` is what's waiting.
pub fn Settlement.is_honored(self, left: Map<Id, Work>) -> Bool {
  @to_revoke.all(victim => {
    not victim.is_transfer()
      or not left.has(victim.request)
      or (@stand_ins.get(victim.group) is some(other) and not left.has(other))
  })
}

pub fn settle<Id: Key + Copy + Owned>(
  view: View<Id>,
  victims: [Victim<Id>],
  due: Set<Id>,
  may_keep_out: Bool,
) -> Settlement<Id> {
  claim every victim in result.to_revoke { victims.has(victim) }
  claim are_claims(result.stand_ins, view.waiting, view.ledger.held, view.tree)

  if not victims.any(victim => victim.is_extra) {
    return settle_together(view, victims, due, may_keep_out)
  }

  needed = settle_together(view, victims.filter(victim => not victim.is_extra), due, may_keep_out)
  with_extras = settle_together(view, still_wanted(view, victims, needed), due, may_keep_out)
  if with_extras.revokes_more_than(needed) {
    without_surplus(view, with_extras, may_keep_out)
  } else {
    with_restarts_of(needed, with_extras)
  }
}

// Revokes those that are due, and has ever more transfers wait, from the last back, until the rest
// would reach their claims.
fn settle_together<Id: Key + Copy + Owned>(
  view: View<Id>,
  victims: [Victim<Id>],
  due: Set<Id>,
  may_keep_out: Bool,
) -> Settlement<Id> {
  claim every victim in result.to_revoke { victims.has(victim) }
  claim are_claims(result.stand_ins, view.waiting, view.ledger.held, view.tree)

  var cutback = Cutback { end: victims.size }
  loop {
    to_restart = victims[max(cutback.end, 0)..].filter_map(victim => {
      if victim.is_transfer() { victim.grant } else { none }
    })

    is_restarted = Set.of(to_restart)
    to_revoke =
      victims.filter(victim => due.has(victim.grant) and not is_restarted.has(victim.grant))
    rehearsal = rehearse(view, to_revoke, may_keep_out)
    missed = rehearsal.missed
      else return Settlement { to_revoke, to_restart, stand_ins: rehearsal.stand_ins }

    cutback.cut_to(first_taken_for(missed, victims))
  }
}

// Leaves out the extra victims whose claims would start once the needed ones are settled.
fn still_wanted<Id: Key + Copy + Owned>(
  view: View<Id>,
  victims: [Victim<Id>],
  needed: Settlement<Id>,
) -> List<Victim<Id>> {
  claim every victim in result { victims.has(victim) }

  is_served = grant_after(view, needed.to_revoke, false).is_served
  victims.filter(victim => not victim.is_extra or not is_served[place_of(victim, view)])
}

// Whether it revokes all that the other does, and more.
fn Settlement.revokes_more_than(self, other: Settlement<Id>) -> Bool {
  @to_revoke.size > other.to_revoke.size and @revoked().has_all(other.revoked())
}

fn Settlement.revoked(self) -> Set<Id> { Set.of(@to_revoke.map(victim => victim.grant)) }

// Only the needed victims go, but the extra transfers that have to wait start again with the rest.
fn with_restarts_of<Id: Key + Copy + Owned>(
  take needed: Settlement<Id>,
  with_extras: Settlement<Id>,
) -> Settlement<Id> {
  revoked = needed.revoked()
  Settlement {
    ..needed,
    to_restart: with_extras.to_restart.filter(grant => not revoked.has(grant)),
  }
}

// Extra victims may make others needless. This spares those, unless a transfer would then miss its
// claim.
fn without_surplus<Id: Key + Copy + Owned>(
  view: View<Id>,
  take settlement: Settlement<Id>,
  may_keep_out: Bool,
) -> Settlement<Id> {
  proved require are_claims(settlement.stand_ins, view.waiting, view.ledger.held, view.tree)
  claim every victim in result.to_revoke { (old settlement).to_revoke.has(victim) }
  claim are_claims(result.stand_ins, view.waiting, view.ledger.held, view.tree)

  to_revoke = worth_revoking(view, settlement.to_revoke)
  rehearsal = rehearse(view, to_revoke, may_keep_out)
  if rehearsal.missed is not none { return settlement }
  Settlement { ..settlement, to_revoke, stand_ins: rehearsal.stand_ins }
}

// Leaves out the victims whose claims would start now, and would have room without them.
fn worth_revoking<Id: Key + Copy + Owned>(
  view: View<Id>,
  victims: [Victim<Id>],
) -> List<Victim<Id>> {
  claim every victim in result { victims.has(victim) }

  is_served = grant_after(view, victims, false).is_served
  var room = usage.free(view.ledger.held, view.tree), needed = List<Victim<Id>>()
  for victim in victims { amounts.add(edit room, view.work_of(victim.grant).demand) }

  for at, work in view.waiting.values() {
    if is_served[at] and view.is_claim(work) { amounts.add(edit room, work.demand, -1) }
  }

  for victim in reverse victims {
    demand = view.work_of(victim.grant).demand
    if is_served[place_of(victim, view)] and amounts.take_from(edit room, demand) { continue }
    needed.push(victim)
  }

  needed.reversed()
}
