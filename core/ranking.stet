// The members of one group that are waiting for a turn, in the order that they'll get it.
import ./share { Share }

pub data Member { node: Size, share: Share }

pub type Ranking { heap: Heap<Member> = Heap() }

pub fn Ranking.empty() -> Ranking { Ranking {} }

pub fn Ranking.of(take members: List<Member>) -> Ranking {
  Ranking { heap: Heap.of(members, goes_before) }
}

pub fn Ranking.first(self) -> Size? { @heap.peek()?.node }

pub fn Ranking.remove_first(edit self) { @heap.pop(goes_before) }

// Moves the first member to the place that its new share gives it.
pub fn Ranking.replace_first(edit self, member: Member) { @heap.replace_first(member, goes_before) }

// The smallest share goes first, and in a tie, the tenant that was added first.
fn goes_before(a: Member, b: Member) -> Bool {
  if a.node < b.node { not b.share.is_below(a.share) } else { a.share.is_below(b.share) }
}
