// Sees to it that what's taken from within a group's minimum goes to the group's own claim.
//
// A *transfer* is a victim that only a claim from inside its group may take. Room can't be set
// aside for that claim, since grants go in order of share. So a transfer is rehearsed, and goes
// ahead only if its claim would be granted in the same call. If one wouldn't, it waits, and so do
// those behind it.
import ./amounts
import ./ledger { Ledger }
import ./limits { Cutback, Limits }
import ./queue { Queue }
import ./reclaim { Brief, Plan, Victim }
import ./tree { Tree, root }
import ./usage { Work }

// Returns a plan whose transfers would all reach their claims, if its victims went together.
pub fn plan<Id: Key + Copy + Owned>(
  tree: Tree,
  ledger: Ledger<Id>,
  waiting: Map<Id, Work>,
  brief: Brief<Id>,
) -> Plan<Id> {
  proved require every _, work in waiting { work.is_in(tree) }
  proved require every _, grant in ledger.grants { grant.work.is_in(tree) }
  claim every victim in result.victims { victim.is_for_a_claim(waiting, ledger.held, tree) }

  uncut = Cutback { end: ledger.grants.size }
  var ends = Limits { transfers: uncut, by_resource: uncut, transfers_by_resource: uncut }
  loop {
    proposed = reclaim.plan(tree, ledger, waiting, brief, ends)
    victims = proposed.victims
    missed = first_missed_claim(tree, ledger, waiting, victims) else return proposed
    first = first_taken_for(missed, victims)

    // A grant that's taken for one resource may give its holder a claim that gets the room first.
    // So this first tries without later claims' grants of that kind, and puts them back if that's
    // no help.
    if victims[first..].find_where(each => each.request != missed and each.resource is not none)
        is some(n) {
      ends.by_resource.cut_to(proposed.when_chosen(first + n))
    } else {
      ends.by_resource = uncut
      edit kind = if victims[first].resource is none {
        ends.transfers
      } else {
        ends.transfers_by_resource
      }

      kind.cut_to(proposed.when_chosen(first))
    }
  }
}

// What becomes of a plan's victims at a deadline.
pub data Settlement<Id: Key + Copy + Owned> {
  to_revoke: List<Victim<Id>> = [],
  // The transfers that have to wait. Their notices are to start again together, or they might go on
  // coming due one at a time for ever.
  put_off: List<Id> = [],
}

pub fn settle<Id: Key + Copy + Owned>(
  tree: Tree,
  ledger: Ledger<Id>,
  waiting: Map<Id, Work>,
  victims: [Victim<Id>],
  due: Set<Id>,
) -> Settlement<Id> {
  proved require every _, work in waiting { work.is_in(tree) }
  claim every victim in result.to_revoke { victims.has(victim) }

  var cutback = Cutback { end: victims.size }
  loop {
    put_off = victims[max(cutback.end, 0)..].filter_map(victim => {
      if victim.is_transfer() { victim.grant } else { none }
    })

    is_put_off = Set.of(put_off)
    to_revoke = victims.filter(victim => due.has(victim.grant) and not is_put_off.has(victim.grant))
    missed = first_missed_claim(tree, ledger, waiting, to_revoke)
      else return Settlement { to_revoke, put_off }

    cutback.cut_to(first_taken_for(missed, victims))
  }
}

// Returns the first claim that one of these victims is a transfer for, and that would be left
// waiting if they were revoked and all that's eligible were then granted.
fn first_missed_claim<Id: Key + Copy + Owned>(
  tree: Tree,
  ledger: Ledger<Id>,
  waiting: Map<Id, Work>,
  victims: [Victim<Id>],
) -> Id? {
  proved require every _, work in waiting { work.is_in(tree) }

  if not victims.any(victim => victim.is_transfer()) { return none }
  var held = copy ledger.held
  for victim in victims { usage.subtract(edit held, ledger.grants[victim.grant].work) }

  requests = waiting.values()
  var queue = Queue.new(tree, requests, held)
  while queue.next(held) is some(turn) {
    if amounts.shortage(requests[turn.at].demand, held[root], tree.capacity()) is none {
      usage.add(edit held, requests[turn.at])
      queue.serve(turn, held)
    }
  }

  for victim in victims {
    at = waiting.position(victim.request) else panic("each victim is for a claim that's waiting")
    if victim.is_transfer() and not queue.backlog.is_served[at] { return victim.request }
  }

  none
}

fn first_taken_for<Id: Key + Copy + Owned>(request: Id, victims: [Victim<Id>]) -> Int {
  victims.find_where(victim => victim.request == request)
    else panic("a claim that's missed has victims")
}
