// Tries out some revocations and the grants that would follow, to see whether what's taken from
// within a group's minimum would go to the group's own claim. Room can't be set aside for that
// claim, since grants go in order of share.
//
// Rarely, the claims that go first use up the minimum that a claim rested on, and it's then granted
// as ordinary work. A reservation could keep that out. So if there may be one, the transfer also
// needs a *stand-in*: a claim from inside the same group that is granted while it's still a claim.
import ../claims { is_claim_below }
import ../minimums { fits_under, groups_claimed_in }
import ../queue { Queue }
import ../tree { Tree, root }
import ../usage { Usage, Work }
import ./plan { Victim }
import ./view { View }

// `missed` is the first claim that a victim is a transfer for, and that would be left waiting or
// lacks the stand-in that it needs.
pub data Rehearsal<Id: Key + Copy + Owned> { missed: Id? = none, stand_ins: Map<Size, Id> = Map() }

// Each of these is waiting, and is a claim from inside the group that it's listed under.
pub spec fn are_claims<Id: Key + Copy + Owned>(
  stand_ins: Map<Size, Id>,
  waiting: Map<Id, Work>,
  held: Usage,
  tree: Tree,
) -> Bool {
  every group, request in stand_ins {
    waiting.get(request) is some(work) and is_claim_below(work, group, held, tree)
  }
}

// Whether each transfer would reach its claim, if these victims went together.
pub fn all_reach<Id: Key + Copy + Owned>(
  view: View<Id>,
  victims: [Victim<Id>],
  may_keep_out: Bool,
) -> Bool {
  rehearse(view, victims, may_keep_out).missed is none
}

pub fn rehearse<Id: Key + Copy + Owned>(
  view: View<Id>,
  victims: [Victim<Id>],
  may_keep_out: Bool,
) -> Rehearsal<Id> {
  claim are_claims(result.stand_ins, view.waiting, view.ledger.held, view.tree)

  if not victims.any(victim => victim.is_transfer()) { return Rehearsal {} }
  grants = grant_after(view, victims, may_keep_out)
  for victim in victims {
    is_served = grants.is_served[place_of(victim, view)]
      and (not may_keep_out or grants.stand_ins.has(victim.group))
    if victim.is_transfer() and not is_served { return Rehearsal { missed: victim.request } }
  }

  Rehearsal { stand_ins: grants.stand_ins }
}

// `is_served` goes by position in what's waiting.
pub data Grants<Id: Key + Copy + Owned> { is_served: List<Bool>, stand_ins: Map<Size, Id> }

// Sees what would happen if these victims were revoked, and all that's eligible were then granted
// with no room reserved.
pub fn grant_after<Id: Key + Copy + Owned>(
  view: View<Id>,
  victims: [Victim<Id>],
  may_keep_out: Bool,
) -> Grants<Id> {
  claim are_claims(result.stand_ins, view.waiting, view.ledger.held, view.tree)

  var held = copy view.ledger.held
  for victim in victims { usage.subtract(edit held, view.work_of(victim.grant)) }

  requests = view.waiting.values()
  var queue = Queue.new(view.tree, requests, held), stand_ins = Map<Size, Id>()
  while queue.next(held) is some(turn) {
    invariant are_claims(stand_ins, view.waiting, view.ledger.held, view.tree)

    if fits_under(requests[turn.at].demand, root, held, view.tree) {
      usage.add(edit held, requests[turn.at])
      queue.serve(turn, held)
      if not may_keep_out or turn.guarantor == root { continue }
      for group in groups_claimed_in(requests[turn.at], view.ledger.held, view.tree) {
        invariant are_claims(stand_ins, view.waiting, view.ledger.held, view.tree)

        stand_ins.put(group, view.waiting.key_at(turn.at))
      }
    }
  }

  Grants { is_served: queue.backlog.is_served, stand_ins }
}

pub fn place_of<Id: Key + Copy + Owned>(victim: Victim<Id>, view: View<Id>) -> Int {
  view.waiting.position(victim.request) else panic("each victim is for a claim that's waiting")
}

pub fn first_taken_for<Id: Key + Copy + Owned>(request: Id, victims: [Victim<Id>]) -> Int {
  victims.find_where(victim => victim.request == request)
    else panic("a claim that's missed has victims")
}
