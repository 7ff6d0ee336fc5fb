// The members of one group that are waiting for a turn, in the order that they'll get it.
import ./share { Share, shares_are_ordered }

pub data Member { node: Size, share: Share }

pub type Ranking { heap: Heap<Member> = Heap() }
  claim is_heap(@heap.items(), goes_before) and @heap.items().all_distinct(member => member.node)

pub spec fn Ranking.members(self) -> [Member] { @heap.items() }

pub spec fn Ranking.has(self, node: Int) -> Bool {
  any member in @members() { member.node == node }
}

pub fn Ranking.empty() -> Ranking {
  claim result.members().is_empty()

  Ranking {}
}

pub fn Ranking.of(take members: List<Member>) -> Ranking {
  proved require members.all_distinct(member => member.node)
  claim is_permutation(result.members(), old members)

  proof members_are_ordered(members)
  Ranking { heap: Heap.of(members, goes_before) }
}

pub fn Ranking.first(self) -> Size? {
  claim (result is none) == @members().is_empty()
  claim if result is some(node) { @members()[0].node == node }

  @heap.peek()?.node
}

pub fn Ranking.remove_first(edit self) {
  claim every member in @members() {
    (old self).members().has(member) and member.node != (old self).first()
  }

  claim every member in (old self).members() {
    @members().has(member) or member.node == (old self).first()
  }

  proof members_are_ordered(@members())
  spec before = @heap.items()
  @heap.pop(goes_before)
  proof if not before.is_empty() {
    permutation_distinct(@heap.items() + [before[0]], before, member => member.node)
  }
}

// Moves the first member to the place that its new share gives it.
pub fn Ranking.rank_first_by(edit self, share: Share) {
  spec first = (old self).first()
  claim every member in @members() {
    if member.node == first { member.share == share } else { (old self).members().has(member) }
  }

  claim every member in (old self).members() { @has(member.node) }

  member = Member { node: @first() else panic("only a member that's ranked gets a turn"), share }
  spec replaced = @heap.items().with_item_at(0, member)
  proof members_are_ordered(replaced)
  @heap.replace_first(member, goes_before)
  proof permutation_distinct(@heap.items(), replaced, each => each.node)
}

// The smallest share goes first, and in a tie, the tenant that was added first.
pub fn goes_before(a: Member, b: Member) -> Bool {
  if a.node < b.node { not b.share.is_below(a.share) } else { a.share.is_below(b.share) }
}

pub proof fn first_goes_first(ranking: Ranking) {
  claim every member in ranking.members() {
    member.node == ranking.members()[0].node or goes_before(ranking.members()[0], member)
  }

  // Shares are ordered consistently.
  members_are_ordered(ranking.members())

  // So nothing in the heap goes before its top.
  heap_root_is_minimum(ranking.members(), goes_before)
}

proof fn members_are_ordered(members: [Member]) {
  claim is_strict_weak_order(members, goes_before)

  prove every a in members {
    every b in members {
      every c in members {
        not goes_before(a, c) or goes_before(a, b) or goes_before(b, c)
      }
    }
  } by {
    shares_are_ordered(a.share, b.share, c.share)
  }
}
