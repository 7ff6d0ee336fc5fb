// Sees to it that what's taken from within a group's minimum goes to the group's own claim.
//
// A *transfer* is a victim that only a claim from inside its group may take. Room can't be set
// aside for that claim, since grants go in order of share. So a transfer is rehearsed, and goes
// ahead only if its claim would be granted in the same call. If one wouldn't, it waits, and so do
// those behind it.
//
// Rarely, the claims that go first use up the minimum that a claim rested on, and it's then granted
// as ordinary work. A reservation could keep that out. So if there may be one, the transfer also
// needs a *stand-in*: a claim from inside the same group that is granted while it's still a claim.
import ../amounts
import ../claims { is_claim_below }
import ../minimums { fits_under, groups_claimed_in }
import ../queue { Queue }
import ../tree { Tree, root }
import ../usage { Usage, Work }
import ./cutbacks { Cutback, Cutbacks }
import ./planner { Brief, Plan, Victim, are_for_claims }
import ./view { View }

// Returns a plan whose transfers would all reach their claims, if its victims went together.
pub fn workable_plan<Id: Key + Copy + Owned>(view: View<Id>, brief: Brief<Id>) -> Plan<Id> {
  claim are_for_claims(result.victims, view)

  var cutbacks = Cutbacks {}, passes: Size = 0
  loop {
    passes += 1
    proposed = planner.propose(view, brief, cutbacks)
    victims = proposed.victims
    missed = rehearse(view, victims, brief.may_keep_out).missed
      else return Plan { ..proposed, passes }
    first = first_taken_for(missed, victims)

    // A grant that's taken for one resource may give its holder a claim that gets the room first.
    // So this first tries without later claims' grants of that kind, and puts them back if that's
    // no help.
    if victims[first..].find_where(each => each.request != missed and each.resource is not none)
        is some(n) {
      cutbacks.by_resource.cut_to(proposed.when_chosen(first + n))
    } else {
      cutbacks.by_resource = Cutback {}
      edit kind = if victims[first].resource is none {
        cutbacks.transfers
      } else {
        cutbacks.transfers_by_resource
      }

      kind.cut_to(proposed.when_chosen(first))
    }
  }
}

// Whether each transfer would reach its claim, if these victims went together.
pub fn all_reach<Id: Key + Copy + Owned>(
  view: View<Id>,
  victims: [Victim<Id>],
  may_keep_out: Bool,
) -> Bool {
  rehearse(view, victims, may_keep_out).missed is none
}

// What becomes of a plan's victims at a deadline.
pub data Settlement<Id: Key + Copy + Owned> {
  to_revoke: List<Victim<Id>> = [],
  // The transfers that have to wait. Their notices are to start again together, or they might go on
  // coming due one at a time for ever.
  to_restart: List<Id> = [],
  // By group. It's empty unless a reservation could keep a request out.
  stand_ins: Map<Size, Id> = Map(),
}

// Each of these is waiting, and is a claim from inside the group that it's listed under.
pub spec fn are_claims<Id: Key + Copy + Owned>(
  stand_ins: Map<Size, Id>,
  waiting: Map<Id, Work>,
  held: Usage,
  tree: Tree,
) -> Bool {
  every group, request in stand_ins {
    waiting.get(request) is some(work) and is_claim_below(work, group, held, tree)
  }
}

// Whether each transfer's claim, or a stand-in for it, has been granted. `left` is what's waiting.
pub fn Settlement.is_honored(self, left: Map<Id, Work>) -> Bool {
  @to_revoke.all(victim => {
    not victim.is_transfer()
      or not left.has(victim.request)
      or (@stand_ins.get(victim.group) is some(other) and not left.has(other))
  })
}

// Settles the victims that the plan needs, and then the extra ones whose claims that leaves
// waiting.
pub fn settle<Id: Key + Copy + Owned>(
  view: View<Id>,
  victims: [Victim<Id>],
  due: Set<Id>,
  may_keep_out: Bool,
) -> Settlement<Id> {
  claim every victim in result.to_revoke { victims.has(victim) }
  claim are_claims(result.stand_ins, view.waiting, view.ledger.held, view.tree)

  if not victims.any(victim => victim.is_extra) {
    return settle_all(view, victims, due, may_keep_out)
  }

  needed = victims.filter(victim => not victim.is_extra)
  plain = settle_all(view, needed, due, may_keep_out)
  is_served = grant_after(view, plain.to_revoke, false).is_served
  wanted = victims.filter(victim => not victim.is_extra or not is_served[place_of(victim, view)])
  fuller = settle_all(view, wanted, due, may_keep_out)

  // An extra victim never holds up one that's needed.
  is_revoked = Set.of(plain.to_revoke.map(victim => victim.grant))
  if fuller.to_revoke.size == plain.to_revoke.size
      or not Set.of(fuller.to_revoke.map(victim => victim.grant)).has_all(is_revoked) {
    return Settlement {
      ..plain,
      to_restart: fuller.to_restart.filter(grant => not is_revoked.has(grant)),
    }
  }

  to_revoke = without_surplus(view, fuller.to_revoke)
  rehearsal = rehearse(view, to_revoke, may_keep_out)
  if rehearsal.missed is not none { return fuller }
  Settlement { ..fuller, to_revoke, stand_ins: rehearsal.stand_ins }
}

// Leaves out the victims whose claims would start now, and would have room without them.
fn without_surplus<Id: Key + Copy + Owned>(
  view: View<Id>,
  victims: [Victim<Id>],
) -> List<Victim<Id>> {
  claim every victim in result { victims.has(victim) }

  is_served = grant_after(view, victims, false).is_served
  var room = usage.free(view.ledger.held, view.tree), needed = List<Victim<Id>>()
  for victim in victims { amounts.add(edit room, view.work_of(victim.grant).demand) }

  for at, work in view.waiting.values() {
    if is_served[at] and view.is_claim(work) { amounts.add(edit room, work.demand, -1) }
  }

  for victim in reverse victims {
    demand = view.work_of(victim.grant).demand
    if is_served[place_of(victim, view)] and amounts.take_from(edit room, demand) { continue }
    needed.push(victim)
  }

  needed.reversed()
}

fn settle_all<Id: Key + Copy + Owned>(
  view: View<Id>,
  victims: [Victim<Id>],
  due: Set<Id>,
  may_keep_out: Bool,
) -> Settlement<Id> {
  claim every victim in result.to_revoke { victims.has(victim) }
  claim are_claims(result.stand_ins, view.waiting, view.ledger.held, view.tree)

  var cutback = Cutback { end: victims.size }
  loop {
    to_restart = victims[max(cutback.end, 0)..].filter_map(victim => {
      if victim.is_transfer() { victim.grant } else { none }
    })

    is_restarted = Set.of(to_restart)
    to_revoke =
      victims.filter(victim => due.has(victim.grant) and not is_restarted.has(victim.grant))
    rehearsal = rehearse(view, to_revoke, may_keep_out)
    missed = rehearsal.missed
      else return Settlement { to_revoke, to_restart, stand_ins: rehearsal.stand_ins }

    cutback.cut_to(first_taken_for(missed, victims))
  }
}

// `missed` is the first claim that a victim is a transfer for, and that would be left waiting or
// lacks the stand-in that it needs.
data Rehearsal<Id: Key + Copy + Owned> { missed: Id? = none, stand_ins: Map<Size, Id> = Map() }

fn rehearse<Id: Key + Copy + Owned>(
  view: View<Id>,
  victims: [Victim<Id>],
  may_keep_out: Bool,
) -> Rehearsal<Id> {
  claim are_claims(result.stand_ins, view.waiting, view.ledger.held, view.tree)

  if not victims.any(victim => victim.is_transfer()) { return Rehearsal {} }
  grants = grant_after(view, victims, may_keep_out)
  for victim in victims {
    is_served = grants.is_served[place_of(victim, view)]
      and (not may_keep_out or grants.stand_ins.has(victim.group))
    if victim.is_transfer() and not is_served { return Rehearsal { missed: victim.request } }
  }

  Rehearsal { stand_ins: grants.stand_ins }
}

// `is_served` goes by position in what's waiting.
data Grants<Id: Key + Copy + Owned> { is_served: List<Bool>, stand_ins: Map<Size, Id> }

// Sees what would happen if these victims were revoked, and all that's eligible were then granted
// with no room reserved.
fn grant_after<Id: Key + Copy + Owned>(
  view: View<Id>,
  victims: [Victim<Id>],
  may_keep_out: Bool,
) -> Grants<Id> {
  claim are_claims(result.stand_ins, view.waiting, view.ledger.held, view.tree)

  var held = copy view.ledger.held
  for victim in victims { usage.subtract(edit held, view.work_of(victim.grant)) }

  requests = view.waiting.values()
  var queue = Queue.new(view.tree, requests, held), stand_ins = Map<Size, Id>()
  while queue.next(held) is some(turn) {
    invariant are_claims(stand_ins, view.waiting, view.ledger.held, view.tree)

    if fits_under(requests[turn.at].demand, root, held, view.tree) {
      usage.add(edit held, requests[turn.at])
      queue.serve(turn, held)
      if not may_keep_out or turn.guarantor == root { continue }
      for group in groups_claimed_in(requests[turn.at], view.ledger.held, view.tree) {
        invariant are_claims(stand_ins, view.waiting, view.ledger.held, view.tree)

        stand_ins.put(group, view.waiting.key_at(turn.at))
      }
    }
  }

  Grants { is_served: queue.backlog.is_served, stand_ins }
}

fn place_of<Id: Key + Copy + Owned>(victim: Victim<Id>, view: View<Id>) -> Int {
  view.waiting.position(victim.request) else panic("each victim is for a claim that's waiting")
}

fn first_taken_for<Id: Key + Copy + Owned>(request: Id, victims: [Victim<Id>]) -> Int {
  victims.find_where(victim => victim.request == request)
    else panic("a claim that's missed has victims")
}
