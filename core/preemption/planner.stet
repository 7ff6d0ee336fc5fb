// Proposes a plan, in one pass over the claims in the order that they'd be granted.
//
// Grants that are under notice are tried first, in the order that they were chosen, so that their
// deadlines stand. A plan has only the victims that its claims need just now. setbacks.stet adds
// those whose notices are firm.
part one_transfer

import ../amounts { Amount, amount_of }
import ../claims { is_claim_below }
import ../ledger { Ledger, may_take }
import ../minimums { fits_under }
import ../queue { Queue, Turn }
import ../share
import ../tree { Tree, root }
import ../usage { Usage, Work }
import ./cutbacks { Cutbacks }
import ./givers { Givers }
import ./needless { Stop }
import ./plan { Brief, Plan, Victim, are_for_claims, asks_for, cost_of_pass }
import ./rehearsal { all_reach }
import ./view { View }

pub fn propose<Id: Key + Copy + Owned>(
  view: View<Id>,
  brief: Brief<Id>,
  cutbacks: Cutbacks,
) -> Plan<Id> {
  claim are_for_claims(result.victims, view)

  requests = view.waiting.values()
  var queue = Queue.new(view.tree, requests, view.ledger.held)
  if not queue.has_claims() { return Plan {} }

  grants = view.ledger.grants.map((_, grant) => grant.work)
  noticed = brief.earlier.filter_map(id => view.ledger.grants.position(id).map(at => Size(at)))
  candidates = candidates_in_order(view.tree, grants, noticed)
  var planner = Planner {
    tree: view.tree,
    held: view.ledger.held,
    requests,
    grants,
    noticed_count: noticed.size,
    is_chosen: List.filled(candidates.size, false),
    searches: List.filled(2 * view.tree.nodes.size, Searches {
      givers: List.filled(view.tree.resource_count, Givers.new(candidates.size)),
    }),
    candidates,
    kept: view.ledger.held,
    planned: view.ledger.held,
    blocked_below: List.filled(view.tree.nodes.size, 0),
    search_left: brief.search_limit,
    repeaters: brief.repeaters,
    cutbacks,
    has_mixed_grants: grants.any(grant => grant.demand.count(amount => amount > 0) > 1),
  }

  // Claims are planned in the order that they'd be granted. That leaves out those that earlier ones
  // would push beyond the minimum, and those that a blocked one shuts out.
  var blocked_turns = List<Turn>()
  while queue.next(planner.planned) is some(turn) and turn.guarantor != root {
    // Each victim so far is for a request that's a claim as things really stand.
    invariant planner.takes_only_for_claims()

    // The plan may leave a group under its minimum, but that's no claim until it has happened.
    if not planner.is_within_minimum(turn, view.ledger.held) { continue }
    if planner.place(turn) {
      queue.serve(turn, planner.planned)
      planner.blocked.swap_remove(turn.at)
    } else {
      blocked_turns.push(turn)
    }
  }

  if cutbacks.are_any()
      and not planner.victims.any(victim => victim.is_transfer())
      and planner.with_one_transfer(blocked_turns, view, brief) is some(fuller) {
    return fuller
  }

  planner.finish(view, brief)
}

// Leaves out the victims that are needless, and names the rest.
fn Planner.finish<Id: Key + Copy + Owned>(edit self, view: View<Id>, brief: Brief<Id>) -> Plan<Id> {
  proved require @is_planning(view) and @takes_only_for_claims()
  claim are_for_claims(result.victims, view)

  chosen_count = @victims.size
  @add_standing_notices(view.ledger)
  stops = @victims.map(victim => stop_of(victim, view.ledger, brief))
  surplus = usage.free(@planned, @tree)
  var is_needless = List.filled(stops.size, false)
  for at in needless.find(stops, @requests, @placed, surplus, view.ledger.held, @tree) {
    is_needless[at] = true
  }

  var victims = List<Victim<Id>>(), choices = List<Id>()
  for at, victim in @victims {
    grant = view.ledger.grants.key_at(victim.grant)
    if at < chosen_count or not is_needless[at] { choices.push(grant) }
    if is_needless[at] { continue }
    request = view.waiting.key_at(victim.request)
    victims.push(Victim { grant, request, group: victim.group, resource: victim.resource })
  }

  Plan {
    victims,
    choices,
    blocked: @blocked.map(at => view.waiting.key_at(at)),
    placed: @placed,
    is_short: List.filled_by(@tree.resource_count, r => @is_short_for_claims(r)),
    cutbacks: @cutbacks,
    may_keep_out: brief.may_keep_out,
  }
}

spec fn Planner.is_planning<Id: Key + Copy + Owned>(self, view: View<Id>) -> Bool {
  identical(@tree, view.tree) and @held == view.ledger.held and @requests == view.waiting.values()
}

spec fn Planner.takes_only_for_claims(self) -> Bool {
  every victim in @victims {
    @requests.get(victim.request) is some(work)
      and is_claim_below(work, victim.group, @held, @tree)
      and asks_for(work.demand, victim.resource)
  }
}

// Those that are overdue all go now.
fn stop_of<Id: Key + Copy + Owned>(
  victim: Victim<Size>,
  ledger: Ledger<Id>,
  brief: Brief<Id>,
) -> Stop {
  grant = ledger.grants.value_at(victim.grant)
  Stop {
    work: grant.work,
    deadline: max(grant.notice?.deadline() else (brief.now + brief.notice), brief.now),
    is_noticed: grant.notice is not none,
    harm: Step { group: victim.group, by_resource: victim.resource is not none }.position(),
  }
}

// Returns the positions of the grants, with the first to be tried at the end. Apart from those
// under notice, that's the order in which an empty scheduler would grant them, so the least fair go
// first.
fn candidates_in_order(tree: Tree, grants: [Work], noticed: [Size]) -> List<Size> {
  proved require every grant in grants { grant.is_in(tree) }

  var is_noticed = List.filled(grants.size, false)
  for at in noticed { is_noticed[at] = true }

  var order = List<Size>()
  var held = usage.empty(tree.nodes.size, tree.resource_count)
  var queue = Queue.new(tree, grants, held)
  while queue.next(held) is some(turn) {
    usage.add(edit held, grants[turn.at])
    queue.serve(turn, held)
    if not is_noticed[turn.at] { order.push(turn.at) }
  }

  order + noticed.reversed()
}

type Planner {
  tree: read Tree,
  held: read Usage,
  requests: [Work],
  grants: [Work],
  // Positions in `grants`, with the first to be tried at the end.
  candidates: List<Size>,
  // How many of them are there because they're under notice.
  noticed_count: Size,
  is_chosen: List<Bool>,
  victims: List<Victim<Size>> = [],
  // Positions in `requests`. A claim can come up again, for a group above its first guarantor.
  placed: List<Size> = [],
  blocked: Set<Size> = Set(),
  // What's held once the victims are gone.
  kept: Usage,
  // The same, once the claims that have been planned so far are granted too.
  planned: Usage,
  // For each node, how many claims at or below it were blocked.
  blocked_below: List<Int>,
  // One for each step.
  searches: List<Searches>,
  // What's left of `search_limit`, which is how many more candidates may be looked at again.
  search_left: Size,
  repeaters: read Set<Size>,
  cutbacks: Cutbacks,
  // Whether any grant uses more than one resource.
  has_mixed_grants: Bool,
}

// Which minimums shield a grant from a search. Those of `group` and the groups above it never do.
// With `by_resource`, only those of the one resource that the grant is taken for do.
data Step { group: Size, by_resource: Bool }

fn Step.position(self) -> Size {
  2 * @group + if @by_resource { 1 } else { 0 }
}

// What earlier searches at one step have ruled out. Without it, each of many claims would look
// through all the grants again.
type Searches {
  // One for each resource.
  givers: List<Givers>,
  failures: List<Failure> = [],
}

// No way was found to free `amounts`. If that's because all the candidates together had too little,
// `is_exhausted` says which resources they were counted for.
data Failure { amounts: List<Amount>, is_exhausted: List<Bool> }

// Finds room for a claim, and returns whether it could. It first leaves every group's minimum in
// force. Then it lets the groups above the guarantor, from the top down, move capacity between
// their own members.
fn Planner.place(edit self, turn: Turn) -> Bool {
  proved require @is_claim(turn)
  claim if (old self).takes_only_for_claims() { @takes_only_for_claims() }

  request = @requests[turn.at]
  for group in request.lineage.nodes {
    if group == turn.guarantor or not @cutbacks.allow(group != root, false, @victims.size) { break }

    // An outsider's blocked claim is ahead in line, and could take what the group gave up.
    if @blocked_below[group] < @blocked_below[root] { break }
    if @choose(request, group) is some(chosen) {
      for (candidate, resource) in chosen {
        @is_chosen[candidate] = true
        @victims.push(Victim { grant: @candidates[candidate], request: turn.at, group, resource })
      }

      usage.add(edit @planned, request)
      @placed.push(turn.at)
      return true
    }
  }

  @block(turn)
  false
}

fn Planner.block(edit self, turn: Turn) {
  for node in @requests[turn.at].lineage.nodes { @blocked_below[node] += 1 }
  @blocked.add(turn.at)
}

fn Planner.is_within_minimum(self, turn: Turn, held: Usage) -> Bool {
  fits_under(@requests[turn.at].demand, turn.guarantor, held, @tree)
}

spec fn Planner.is_claim(self, turn: Turn) -> Bool {
  @requests.get(turn.at) is some(work)
    and work.is_under(turn.guarantor)
    and claims.is_within(work, turn.guarantor, @held, @tree)
}

// A notice that no claim has asked for this time may still let one start sooner. This adds those
// that could go on the same terms as some victim, and that leave
// minimums whole in each resource that the claims are short of.
fn Planner.add_standing_notices<Id: Key + Copy + Owned>(edit self, ledger: Ledger<Id>) {
  claim every victim in @victims {
    any was in old @victims { victim.has_terms_of(was) }
  }

  var precedents = List<Victim<Size>>()
  for victim in @victims {
    invariant every each in precedents { @victims.has(each) }

    if victim.is_transfer() or precedents.any(each => each.resource == victim.resource) { continue }
    precedents.push(victim)
  }

  precedents.sort_by(each => each.resource is not none)
  for candidate in reverse Size(@candidates.size - @noticed_count)..@candidates.size {
    if @is_chosen[candidate] or ledger.grants.value_at(@candidates[candidate]).notice is none {
      continue
    }

    grant = @grant(candidate)
    precedent = precedents.first_where(each => may_take(grant, root, each.resource, @kept, @tree))
      else continue

    is_harmless = every r, amount in grant.demand {
      amount == 0
        or not @is_short_for_claims(Size(r))
        or may_take(grant, root, Size(r), @kept, @tree)
    }

    if not is_harmless { continue }
    @take_away(candidate)
    @victims.push(Victim { ..precedent, grant: @candidates[candidate] })
  }
}

// Takes candidates that make room for the demand and leave minimums whole in every resource.
// Failing that, it takes each for the sake of one resource, which it returns too.
fn Planner.choose(edit self, request: Work, group: Size) -> List<(Size, Size?)>? {
  claim if result is some(chosen) {
    every (_, resource) in chosen { asks_for(request.demand, resource) }
  }

  demand = request.demand
  if @make_room(demand, Step { group, by_resource: false }) is some(taken) {
    return taken.map(candidate => (candidate, none))
  }

  // With no mixed grants, this would only pay for the same search again.
  if not @has_mixed_grants or @repeaters.has(request.lineage.last()) { return none }
  if not @cutbacks.allow(group != root, true, @victims.size) { return none }
  step = Step { group, by_resource: true }
  taken = try @make_room(demand, step)
  @order_of_taking(taken, demand, step) else panic("the search only takes what it may")
}

// Takes candidates until the demand fits, and returns them. If it can't be made to fit, it takes
// none.
fn Planner.make_room(edit self, demand: [Amount], step: Step) -> List<Size>? {
  claim if result is some(taken) {
    @has_room(demand) and every candidate in taken { @is_needed(candidate, demand) }
  }

  if @fits(demand) { return List<Size>() }

  // If less couldn't be freed, nor can this. The exception is that a larger shortage of one
  // resource lets more grants be taken for that one, and they may free another too.
  var is_retry = false
  for failure in @searches[step.position()].failures {
    if any r, amount in failure.amounts { amount > @missing(demand, Size(r)) } { continue }
    has_hope = any r, is_exhausted in failure.is_exhausted {
      not is_exhausted and @is_short(demand, Size(r))
    }

    if not has_hope or @search_left == 0 or not @depends_on_order(demand, step) { return none }
    is_retry = true
  }

  first_choices = @take_first_choices(demand, step)
  if @fits(demand) { return @keep_needed(first_choices, demand) }
  for candidate in first_choices { @give_back(candidate) }

  useful = @useful_candidates(demand, step)
  if is_retry {
    @search_left -= min(@searches[step.position()].failures.size + useful.size, @search_left)
  }

  missing = List.filled_by(demand.size, r => @missing(demand, r))
  out_of_reach = @out_of_reach(useful, missing)
  if out_of_reach is none {
    if @take_any_of(useful, demand, step) is some(taken) { return @keep_needed(taken, demand) }
    if @take_largest_of(useful, demand, missing, step) is some(taken) {
      return @keep_needed(taken, demand)
    }
  }

  if not is_retry or out_of_reach is not none {
    is_exhausted = missing.map(amount => amount > 0 and out_of_reach is not none)
    @searches[step.position()].failures.push(Failure {
      amounts: out_of_reach else missing,
      is_exhausted,
    })
  }

  none
}

// If all these candidates together have too little of a resource, returns just more than they have.
fn Planner.out_of_reach(self, useful: [Size], missing: [Amount]) -> List<Amount>? {
  for r, amount in missing {
    total = useful.sum(candidate => @grant(candidate).demand[r])
    if total < amount {
      return List.filled_by(missing.size, each => Amount(if each == r { total + 1 } else { 0 }))
    }
  }

  none
}

// Returns the candidates that could give something that's short, with the first to be tried at the
// end. No others count toward `search_limit`.
fn Planner.useful_candidates(edit self, demand: [Amount], step: Step) -> List<Size> {
  @rewind(step)
  var useful = List<Size>()
  while @next_giver(demand, step) is some(candidate) {
    if @reason_to_take(candidate, demand, step) is not none { useful.push(candidate) }
  }

  useful.reversed()
}

// Takes candidates until the demand fits, and returns them. If it never does, it gives them back.
//
// Taking a small grant can put a tenant's larger one out of reach, so this backtracks. The problem
// is as hard as subset sum, so it gives up once `search_limit` has run out.
fn Planner.take_any_of(edit self, useful: [Size], demand: [Amount], step: Step) -> List<Size>? {
  claim if result is not none { @has_room(demand) }

  may_reorder = @depends_on_order(demand, step)
  var taken = List<Size>(), positions = List<Size>(), untried: Size = useful.size
  while not @fits(demand) {
    if untried > 0 {
      untried -= 1
      candidate = useful[untried]
      if @reason_to_take(candidate, demand, step) is not none
          or (may_reorder and @could_go_earlier(candidate, taken, demand, step)) {
        @take_away(candidate)
        taken.push(candidate)
        positions.push(untried)
      }
    } else {
      @give_back(try taken.pop())
      last = positions.pop() else panic("each candidate that's taken has a position")
      if last <= @search_left {
        @search_left -= last
        untried = last
      }
    }
  }

  taken
}

// Whether a candidate that can't follow those that are taken would help, and could go before some.
fn Planner.could_go_earlier(
  edit self,
  candidate: Size,
  taken: [Size],
  demand: [Amount],
  step: Step,
) -> Bool {
  helps = any r, amount in @grant(candidate).demand { amount > 0 and @is_short(demand, Size(r)) }
  if not helps or taken.size > @search_left { return false }
  @search_left -= taken.size
  @take_away(candidate)
  order = @order_of_taking(copy taken + [candidate], demand, step)
  @give_back(candidate)
  order is not none
}

// Returns an order in which these candidates could have been taken one at a time, with the resource
// that each is taken for. It works backward, since giving one back never stops another being last.
fn Planner.order_of_taking(
  edit self,
  taken: [Size],
  demand: [Amount],
  step: Step,
) -> List<(Size, Size?)>? {
  claim if result is some(found) {
    every (_, resource) in found { asks_for(demand, resource) }
  }

  var left = taken.reversed(), order = List<(Size, Size?)>()
  loop {
    var earlier = List<Size>()
    for candidate in left {
      @give_back(candidate)
      if @reason_to_take(candidate, demand, step) is some(r) {
        order.push((candidate, r))
      } else {
        @take_away(candidate)
        earlier.push(candidate)
      }
    }

    if earlier.size == left.size { break }
    left = earlier
  }

  for (candidate, _) in order { @take_away(candidate) }
  if left.is_empty() { order.reversed() } else { none }
}

// Makes one attempt that starts with the grants that make up most of what's missing. That's less
// fair, but finds what backtracking over many small grants would never get to.
fn Planner.take_largest_of(
  edit self,
  useful: [Size],
  demand: [Amount],
  missing: [Amount],
  step: Step,
) -> List<Size>? {
  claim if result is not none { @has_room(demand) }

  var by_size = useful.reversed().map(candidate => {
    (candidate, share.dominant(@grant(candidate).demand, missing, 1))
  })

  by_size.sort_with((a, b) => b.1.is_below(a.1))
  var taken = List<Size>()
  for (candidate, _) in by_size {
    if @reason_to_take(candidate, demand, step) is none { continue }
    @take_away(candidate)
    taken.push(candidate)
    if @fits(demand) { return taken }
  }

  for candidate in taken { @give_back(candidate) }
  none
}

// Takes each candidate that helps, in order, until the demand fits or none is left.
fn Planner.take_first_choices(edit self, demand: [Amount], step: Step) -> List<Size> {
  @rewind(step)
  var taken = List<Size>()
  while @next_giver(demand, step) is some(candidate) {
    if @reason_to_take(candidate, demand, step) is not none {
      @take_away(candidate)
      taken.push(candidate)
    }
  }

  taken
}

// Starts again from the first candidate, and forgets those that have nothing left to give.
fn Planner.rewind(edit self, step: Step) {
  at = step.position()
  for r in 0..@tree.resource_count {
    while @searches[at].givers[r].recall() is some(candidate) {
      if @can_give(candidate, r, step) { @searches[at].givers[r].put_back(candidate) }
    }
  }
}

// Returns the next candidate for any resource that's short, and moves past it.
fn Planner.next_giver(edit self, demand: [Amount], step: Step) -> Size? {
  at = step.position()
  var next: Size? = none
  for r, givers in @searches[at].givers {
    candidate = givers.peek() else continue
    if next is some(best) and best >= candidate { continue }
    if @is_short(demand, r) { next = candidate }
  }

  found = try next
  for r in 0..demand.size {
    if @is_short(demand, r) and @searches[at].givers[r].peek() == found {
      @searches[at].givers[r].advance()
    }
  }

  found
}

// Returns a resource that's short, and that the candidate can give.
fn Planner.reason_to_take(self, candidate: Size, demand: [Amount], step: Step) -> Size? {
  claim asks_for(demand, result)

  for r in 0..demand.size {
    if @is_short(demand, r) and @can_give(candidate, r, step) { return r }
  }

  none
}

// Whether the same grants might be allowed to go in one order, and not in another.
fn Planner.depends_on_order(self, demand: [Amount], step: Step) -> Bool {
  var short = 0
  for r in 0..demand.size {
    if @is_short(demand, r) { short += 1 }
  }

  step.by_resource and short > 1
}

fn Planner.is_short(self, demand: [Amount], r: Size) -> Bool {
  demand[r] > Amount(@tree.capacity()[r] - @planned[root][r])
}

// Whether the claims that have been placed need more than is free now.
fn Planner.is_short_for_claims(self, r: Size) -> Bool {
  @planned[root][r] - @kept[root][r] > @tree.capacity()[r] - @held[root][r]
}

fn Planner.missing(self, demand: [Amount], r: Size) -> Amount {
  free = Amount(@tree.capacity()[r] - @planned[root][r])
  Amount(max(demand[r] - free, 0))
}

fn Planner.can_give(self, candidate: Size, r: Size, step: Step) -> Bool {
  grant = @grant(candidate)
  not @is_chosen[candidate]
    and grant.demand[r] > 0
    and may_take(grant, step.group, if step.by_resource { r } else { none }, @kept, @tree)
}

fn Planner.grant(self, candidate: Size) -> read Work { @grants[@candidates[candidate]] }

// Gives back the candidates that later ones made needless, and returns the rest.
fn Planner.keep_needed(edit self, taken: [Size], demand: [Amount]) -> List<Size> {
  claim if (old self).has_room(demand) { @has_room(demand) }
  claim every candidate in result { @is_needed(candidate, demand) }

  var needed = List<Size>()
  for candidate in reverse taken {
    invariant every each in needed { @is_needed(each, demand) }

    if @fits_beside(@grant(candidate), demand) {
      @give_back(candidate)
    } else {
      needed.push(candidate)
    }
  }

  needed.reverse()
  needed
}

spec fn Planner.has_room(self, demand: [Amount]) -> Bool {
  every r, amount in demand {
    amount == 0 or usage.held_by(@planned, root, r) + amount <= @tree.minimum_of(root, r)
  }
}

// If this grant were spared, something would be overcommitted once the demand is granted.
spec fn Planner.is_needed(self, candidate: Size, demand: [Amount]) -> Bool {
  grant = @candidates.get(candidate) else return false
  @grants.get(grant) is some(work) and any r, whole in @tree.capacity() {
    usage.held_by(@planned, root, r) + amount_of(work.demand, r) + amount_of(demand, r) > whole
  }
}

fn Planner.fits(self, demand: [Amount]) -> Bool { fits_under(demand, root, @planned, @tree) }

// Whether there's room for both.
fn Planner.fits_beside(self, grant: Work, demand: [Amount]) -> Bool {
  every r, whole in @tree.capacity() { grant.demand[r] <= whole - @planned[root][r] - demand[r] }
}

fn Planner.take_away(edit self, candidate: Size) {
  grant = @grants[@candidates[candidate]]
  usage.subtract(edit @kept, grant)
  usage.subtract(edit @planned, grant)
}

fn Planner.give_back(edit self, candidate: Size) {
  grant = @grants[@candidates[candidate]]
  usage.add(edit @kept, grant)
  usage.add(edit @planned, grant)
}
