// Looks for grants that would make room for one claim, without cutting into a minimum.
//
// A Search lasts for one plan, and what it takes for each claim stays taken. It tries the first
// choices in order, then backtracks within `search_limit`, and then tries the largest first.
import ../amounts { Amount, amount_of }
import ../ledger { may_take }
import ../minimums { fits_under }
import ../queue { Queue }
import ../share
import ../tree { Tree, root }
import ../usage { Usage, Work }
import ./givers { Givers }
import ./plan { asks_for }

pub type Search {
  tree: read Tree,
  grants: [Work],
  // Positions in `grants`, with the first to be tried at the end. A *candidate* is a position here.
  pub readonly candidates: List<Size>,
  pub readonly is_chosen: List<Bool>,
  // What's held once the candidates that have been taken are gone.
  pub readonly kept: Usage,
  // The same, once the claims that have room so far are granted too.
  pub readonly planned: Usage,
  // One for each step.
  ruled_out: List<RuledOut>,
  // What's left of `search_limit`, which is how many more candidates may be looked at again.
  pub limit_left: Size,
}

// Which minimums shield a grant from a search. Those of `group` and the groups above it never do.
// With `by_resource`, only those of the one resource that the grant is taken for do.
pub data Step { group: Size, by_resource: Bool }

pub fn Step.position(self) -> Size {
  2 * @group + if @by_resource { 1 } else { 0 }
}

// What earlier searches at one step have ruled out. Without it, each of many claims would look
// through all the grants again.
type RuledOut {
  // One for each resource.
  givers: List<Givers>,
  failures: List<Failure> = [],
}

// No way was found to free `amounts`. If that's because all the candidates together had too little,
// `is_exhausted` says which resources they were counted for.
data Failure { amounts: List<Amount>, is_exhausted: List<Bool> }

// `noticed` has the positions of the grants to try first.
pub fn Search.new(
  tree: Tree,
  grants: [Work],
  noticed: [Size],
  held: Usage,
  search_limit: Size,
) -> Search {
  from tree, grants
  proved require every grant in grants { grant.is_in(tree) }

  candidates = candidates_in_order(tree, grants, noticed)
  Search {
    tree,
    grants,
    is_chosen: List.filled(candidates.size, false),
    ruled_out: List.filled(2 * tree.nodes.size, RuledOut {
      givers: List.filled(tree.resource_count, Givers.new(candidates.size)),
    }),
    candidates,
    kept: held,
    planned: held,
    limit_left: search_limit,
  }
}

// Returns the positions of the grants, with the first to be tried at the end. Apart from those
// under notice, that's the order in which an empty scheduler would grant them, so the least fair go
// first.
fn candidates_in_order(tree: Tree, grants: [Work], noticed: [Size]) -> List<Size> {
  proved require every grant in grants { grant.is_in(tree) }

  var is_noticed = List.filled(grants.size, false)
  for at in noticed { is_noticed[at] = true }

  var order = List<Size>()
  var held = usage.empty(tree.nodes.size, tree.resource_count)
  var queue = Queue.new(tree, grants, held)
  while queue.next(held) is some(turn) {
    usage.add(edit held, grants[turn.at])
    queue.serve(turn, held)
    if not is_noticed[turn.at] { order.push(turn.at) }
  }

  order + noticed.reversed()
}

// Later searches pass over this candidate.
pub fn Search.mark_chosen(edit self, candidate: Size) { @is_chosen[candidate] = true }

// Of the tenant's grants with this demand, those beyond the cap count as chosen already.
pub fn Search.allow_at_most(edit self, cap: Int, tenant: Size, demand: [Amount]) {
  var left = cap
  for candidate, at in reverse @candidates {
    grant = @grants[at]
    if @is_chosen[candidate] or grant.lineage.last() != tenant or grant.demand != demand {
      continue
    }

    if left == 0 { @is_chosen[candidate] = true } else { left -= 1 }
  }
}

// Counts a claim that has room as granted.
pub fn Search.add_claim(edit self, request: Work) { usage.add(edit @planned, request) }

// Takes candidates until the demand fits, and returns them. If it can't be made to fit, it takes
// none.
pub fn Search.make_room(edit self, demand: [Amount], step: Step) -> List<Size>? {
  claim if result is some(taken) {
    @has_room(demand) and every candidate in taken { @is_needed(candidate, demand) }
  }

  if @fits(demand) { return List<Size>() }

  // If less couldn't be freed, nor can this. The exception is that a larger shortage of one
  // resource lets more grants be taken for that one, and they may free another too.
  var is_retry = false
  for failure in @ruled_out[step.position()].failures {
    if any r, amount in failure.amounts { amount > @missing(demand, Size(r)) } { continue }
    has_hope = any r, is_exhausted in failure.is_exhausted {
      not is_exhausted and @is_short(demand, Size(r))
    }

    if not has_hope or @limit_left == 0 or not @depends_on_order(demand, step) { return none }
    is_retry = true
  }

  first_choices = @take_first_choices(demand, step)
  if @fits(demand) { return @keep_needed(first_choices, demand) }
  for candidate in first_choices { @give_back(candidate) }

  useful = @useful_candidates(demand, step)
  if is_retry {
    @limit_left -= min(@ruled_out[step.position()].failures.size + useful.size, @limit_left)
  }

  missing = List.filled_by(demand.size, r => @missing(demand, r))
  out_of_reach = @out_of_reach(useful, missing)
  if out_of_reach is none {
    if @take_any_of(useful, demand, step) is some(taken) { return @keep_needed(taken, demand) }
    if @take_largest_of(useful, demand, missing, step) is some(taken) {
      return @keep_needed(taken, demand)
    }
  }

  if not is_retry or out_of_reach is not none {
    is_exhausted = missing.map(amount => amount > 0 and out_of_reach is not none)
    @ruled_out[step.position()].failures.push(Failure {
      amounts: out_of_reach else missing,
      is_exhausted,
    })
  }

  none
}

// If all these candidates together have too little of a resource, returns just more than they have.
fn Search.out_of_reach(self, useful: [Size], missing: [Amount]) -> List<Amount>? {
  for r, amount in missing {
    total = useful.sum(candidate => @grant(candidate).demand[r])
    if total < amount {
      return List.filled_by(missing.size, each => Amount(if each == r { total + 1 } else { 0 }))
    }
  }

  none
}

// Returns the candidates that could give something that's short, with the first to be tried at the
// end. No others count toward `search_limit`.
fn Search.useful_candidates(edit self, demand: [Amount], step: Step) -> List<Size> {
  @rewind(step)
  var useful = List<Size>()
  while @next_giver(demand, step) is some(candidate) {
    if @reason_to_take(candidate, demand, step) is not none { useful.push(candidate) }
  }

  useful.reversed()
}

// Takes candidates until the demand fits, and returns them. If it never does, it gives them back.
//
// Taking a small grant can put a tenant's larger one out of reach, so this backtracks. The problem
// is as hard as subset sum, so it gives up once `search_limit` has run out.
fn Search.take_any_of(edit self, useful: [Size], demand: [Amount], step: Step) -> List<Size>? {
  claim if result is not none { @has_room(demand) }

  may_reorder = @depends_on_order(demand, step)
  var taken = List<Size>(), positions = List<Size>(), untried: Size = useful.size
  while not @fits(demand) {
    if untried > 0 {
      untried -= 1
      candidate = useful[untried]
      if @reason_to_take(candidate, demand, step) is not none
          or (may_reorder and @could_go_earlier(candidate, taken, demand, step)) {
        @take_away(candidate)
        taken.push(candidate)
        positions.push(untried)
      }
    } else {
      @give_back(try taken.pop())
      last = positions.pop() else panic("each candidate that's taken has a position")
      if last <= @limit_left {
        @limit_left -= last
        untried = last
      }
    }
  }

  taken
}

// Whether a candidate that can't follow those that are taken would help, and could go before some.
fn Search.could_go_earlier(
  edit self,
  candidate: Size,
  taken: [Size],
  demand: [Amount],
  step: Step,
) -> Bool {
  helps = any r, amount in @grant(candidate).demand { amount > 0 and @is_short(demand, Size(r)) }
  if not helps or taken.size > @limit_left { return false }
  @limit_left -= taken.size
  @take_away(candidate)
  order = @order_of_taking(copy taken + [candidate], demand, step)
  @give_back(candidate)
  order is not none
}

// Returns an order in which these candidates could have been taken one at a time, with the resource
// that each is taken for. It works backward, since giving one back never stops another being last.
pub fn Search.order_of_taking(
  edit self,
  taken: [Size],
  demand: [Amount],
  step: Step,
) -> List<(Size, Size?)>? {
  claim if result is some(found) {
    every (_, resource) in found { asks_for(demand, resource) }
  }

  var left = taken.reversed(), order = List<(Size, Size?)>()
  loop {
    var earlier = List<Size>()
    for candidate in left {
      @give_back(candidate)
      if @reason_to_take(candidate, demand, step) is some(r) {
        order.push((candidate, r))
      } else {
        @take_away(candidate)
        earlier.push(candidate)
      }
    }

    if earlier.size == left.size { break }
    left = earlier
  }

  for (candidate, _) in order { @take_away(candidate) }
  if left.is_empty() { order.reversed() } else { none }
}

// Makes one attempt that starts with the grants that make up most of what's missing. That's less
// fair, but finds what backtracking over many small grants would never get to.
fn Search.take_largest_of(
  edit self,
  useful: [Size],
  demand: [Amount],
  missing: [Amount],
  step: Step,
) -> List<Size>? {
  claim if result is not none { @has_room(demand) }

  var by_size = useful.reversed().map(candidate => {
    (candidate, share.dominant(@grant(candidate).demand, missing, 1))
  })

  by_size.sort_with((a, b) => b.1.is_below(a.1))
  var taken = List<Size>()
  for (candidate, _) in by_size {
    if @reason_to_take(candidate, demand, step) is none { continue }
    @take_away(candidate)
    taken.push(candidate)
    if @fits(demand) { return taken }
  }

  for candidate in taken { @give_back(candidate) }
  none
}

// Takes each candidate that helps, in order, until the demand fits or none is left.
fn Search.take_first_choices(edit self, demand: [Amount], step: Step) -> List<Size> {
  @rewind(step)
  var taken = List<Size>()
  while @next_giver(demand, step) is some(candidate) {
    if @reason_to_take(candidate, demand, step) is not none {
      @take_away(candidate)
      taken.push(candidate)
    }
  }

  taken
}

// Starts again from the first candidate, and forgets those that have nothing left to give.
fn Search.rewind(edit self, step: Step) {
  at = step.position()
  for r in 0..@tree.resource_count {
    while @ruled_out[at].givers[r].recall() is some(candidate) {
      if @can_give(candidate, r, step) { @ruled_out[at].givers[r].put_back(candidate) }
    }
  }
}

// Returns the next candidate for any resource that's short, and moves past it.
fn Search.next_giver(edit self, demand: [Amount], step: Step) -> Size? {
  at = step.position()
  var next: Size? = none
  for r, givers in @ruled_out[at].givers {
    candidate = givers.peek() else continue
    if next is some(best) and best >= candidate { continue }
    if @is_short(demand, r) { next = candidate }
  }

  found = try next
  for r in 0..demand.size {
    if @is_short(demand, r) and @ruled_out[at].givers[r].peek() == found {
      @ruled_out[at].givers[r].advance()
    }
  }

  found
}

// Returns a resource that's short, and that the candidate can give.
fn Search.reason_to_take(self, candidate: Size, demand: [Amount], step: Step) -> Size? {
  claim asks_for(demand, result)

  for r in 0..demand.size {
    if @is_short(demand, r) and @can_give(candidate, r, step) { return r }
  }

  none
}

// Whether the same grants might be allowed to go in one order, and not in another.
fn Search.depends_on_order(self, demand: [Amount], step: Step) -> Bool {
  var short = 0
  for r in 0..demand.size {
    if @is_short(demand, r) { short += 1 }
  }

  step.by_resource and short > 1
}

fn Search.is_short(self, demand: [Amount], r: Size) -> Bool {
  demand[r] > Amount(@tree.capacity()[r] - @planned[root][r])
}

fn Search.missing(self, demand: [Amount], r: Size) -> Amount {
  free = Amount(@tree.capacity()[r] - @planned[root][r])
  Amount(max(demand[r] - free, 0))
}

fn Search.can_give(self, candidate: Size, r: Size, step: Step) -> Bool {
  grant = @grant(candidate)
  not @is_chosen[candidate]
    and grant.demand[r] > 0
    and may_take(grant, step.group, if step.by_resource { r } else { none }, @kept, @tree)
}

pub fn Search.grant(self, candidate: Size) -> read Work { @grants[@candidates[candidate]] }

// Gives back the candidates that later ones made needless, and returns the rest.
fn Search.keep_needed(edit self, taken: [Size], demand: [Amount]) -> List<Size> {
  claim if (old self).has_room(demand) { @has_room(demand) }
  claim every candidate in result { @is_needed(candidate, demand) }

  var needed = List<Size>()
  for candidate in reverse taken {
    invariant every each in needed { @is_needed(each, demand) }

    if @fits_beside(@grant(candidate), demand) {
      @give_back(candidate)
    } else {
      needed.push(candidate)
    }
  }

  needed.reverse()
  needed
}

pub spec fn Search.has_room(self, demand: [Amount]) -> Bool {
  every r, amount in demand {
    amount == 0 or usage.held_by(@planned, root, r) + amount <= @tree.minimum_of(root, r)
  }
}

// If this grant were spared, something would be overcommitted once the demand is granted.
pub spec fn Search.is_needed(self, candidate: Size, demand: [Amount]) -> Bool {
  grant = @candidates.get(candidate) else return false
  @grants.get(grant) is some(work) and any r, whole in @tree.capacity() {
    usage.held_by(@planned, root, r) + amount_of(work.demand, r) + amount_of(demand, r) > whole
  }
}

fn Search.fits(self, demand: [Amount]) -> Bool { fits_under(demand, root, @planned, @tree) }

// Whether there's room for both.
fn Search.fits_beside(self, grant: Work, demand: [Amount]) -> Bool {
  every r, whole in @tree.capacity() { grant.demand[r] <= whole - @planned[root][r] - demand[r] }
}

pub fn Search.take_away(edit self, candidate: Size) {
  grant = @grants[@candidates[candidate]]
  usage.subtract(edit @kept, grant)
  usage.subtract(edit @planned, grant)
}

fn Search.give_back(edit self, candidate: Size) {
  grant = @grants[@candidates[candidate]]
  usage.add(edit @kept, grant)
  usage.add(edit @planned, grant)
}
