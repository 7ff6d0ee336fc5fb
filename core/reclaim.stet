// Chooses which grants to take back, so that the claims that are waiting can be served.
//
// The plan is made afresh each time, so a notice lasts only while it's needed and safe. Grants that
// are under notice are tried first, in the order that they were chosen. So if nothing has changed,
// the same ones are chosen again, and their deadlines stand. The exception is a search that ran out
// of retries, which may do better in that order, and so change the plan for the claims behind it.
import ./amounts { Amount, amount_of }
import ./claims { is_claim_below }
import ./givers { Givers }
import ./ledger { Ledger, cuts_into_minimum }
import ./queue { Queue, Turn }
import ./share
import ./tree { Tree, root }
import ./usage { Usage, Work }

pub data Plan<Id: Key + Copy + Owned> {
  victims: List<Victim<Id>> = [],
  // The claims that no room could be made for.
  blocked: List<Id> = [],
}

// A grant that's to be taken for `request`, which is a claim from inside `group`.
pub data Victim<Id: Key + Copy + Owned> { grant: Id, request: Id, group: Size }

// Whether it was chosen without regard to some group's minimum.
pub fn Victim.is_transfer(self) -> Bool { @group != root }

// Its group, whose minimum doesn't shield it, really has that claim waiting inside it.
pub spec fn Victim.is_for_a_claim(self, waiting: Map<Id, Work>, held: Usage, tree: Tree) -> Bool {
  waiting.get(@request) is some(work) and is_claim_below(work, @group, held, tree)
}

// `earlier` is the victims of the last plan that still stand. Once `transfers_end` victims have
// been chosen, no further claim may take from within a group's minimum.
pub fn plan<Id: Key + Copy + Owned>(
  tree: Tree,
  ledger: Ledger<Id>,
  waiting: Map<Id, Work>,
  earlier: [Id],
  retries: Size,
  transfers_end: Int,
) -> Plan<Id> {
  proved require every _, work in waiting { work.is_in(tree) }
  proved require every _, grant in ledger.grants { grant.work.is_in(tree) }
  claim every victim in result.victims { victim.is_for_a_claim(waiting, ledger.held, tree) }

  requests = waiting.values()
  var queue = Queue.new(tree, requests, ledger.held)
  if not queue.has_claims() { return Plan {} }

  grants = ledger.grants.map((_, grant) => grant.work)
  noticed = earlier.filter_map(id => ledger.grants.position(id).map(at => Size(at)))
  candidates = candidates_in_order(tree, grants, noticed)
  var planner = Planner {
    tree,
    grants,
    is_chosen: List.filled(candidates.size, false),
    searches: List.filled(tree.nodes.size, Searches {
      givers: List.filled(tree.resource_count, Givers.new(candidates.size)),
    }),
    candidates,
    kept: ledger.held,
    planned: ledger.held,
    blocked_below: List.filled(tree.nodes.size, 0),
    retries,
    transfers_end,
  }

  // A claim can come up again, for a group above its first guarantor.
  var blocked = Set<Id>()

  // Claims are planned in the order that they'd be granted. That leaves out those that earlier ones
  // would push beyond the minimum, and those that a blocked one shuts out.
  while queue.next(planner.planned) is some(turn) and turn.guarantor != root {
    invariant every victim in planner.victims {
      requests.get(victim.request) is some(work)
        and is_claim_below(work, victim.group, ledger.held, tree)
    }

    request = requests[turn.at]

    // The plan may leave a group under its minimum, but that's no claim until it has happened.
    minimum = tree.nodes[turn.guarantor].minimum
    if amounts.shortage(request.demand, ledger.held[turn.guarantor], minimum) is not none {
      continue
    }

    if planner.place(request, turn) {
      queue.serve(turn, planner.planned)
      blocked.swap_remove(waiting.key_at(turn.at))
    } else {
      blocked.add(waiting.key_at(turn.at))
    }
  }

  victims = planner.victims.map(victim => Victim<Id> {
    grant: ledger.grants.key_at(victim.grant),
    request: waiting.key_at(victim.request),
    group: victim.group,
  })

  Plan { victims, blocked: blocked.keys() }
}

// Returns the positions of the grants, with the first to be tried at the end. Apart from those
// under notice, that's the order in which an empty scheduler would grant them, so the least fair go
// first.
fn candidates_in_order(tree: Tree, grants: [Work], noticed: [Size]) -> List<Size> {
  proved require every grant in grants { grant.is_in(tree) }

  is_noticed = Set.of(noticed)
  var order = List<Size>()
  var held = usage.empty(tree.nodes.size, tree.resource_count)
  var queue = Queue.new(tree, grants, held)
  while queue.next(held) is some(turn) {
    usage.add(edit held, grants[turn.at])
    queue.serve(turn, held)
    if not is_noticed.has(turn.at) { order.push(turn.at) }
  }

  order + noticed.reversed()
}

type Planner {
  tree: read Tree,
  grants: [Work],
  // Positions in `grants`, with the first to be tried at the end.
  candidates: List<Size>,
  is_chosen: List<Bool>,
  victims: List<Victim<Size>> = [],
  // What's held once the victims are gone.
  kept: Usage,
  // The same, once the claims that have been planned so far are granted too.
  planned: Usage,
  // For each node, how many claims at or below it were blocked.
  blocked_below: List<Int>,
  searches: List<Searches>,
  // How many more candidates may be looked at again.
  retries: Size,
  transfers_end: Int,
}

// What earlier searches for one group's claims have ruled out. Without it, each of many claims
// would look through all the grants again.
type Searches {
  // One for each resource.
  givers: List<Givers>,
  // No room could be made for these demands, so larger ones aren't tried.
  failed: List<List<Amount>> = [],
}

// Finds room for a claim, and returns whether it could. It first leaves every minimum whole. Then
// it lets the groups above the guarantor, from the top down, move capacity between their own
// members.
fn Planner.place(edit self, request: Work, turn: Turn) -> Bool {
  proved require request.is_under(turn.guarantor)
  claim every victim in @victims {
    (old @victims).has(victim)
      or (victim.request == turn.at
        and request.is_under(victim.group)
        and victim.group < turn.guarantor)
  }

  for group in request.lineage.nodes {
    if group == turn.guarantor or (group != root and @victims.size >= @transfers_end) { break }

    // An outsider's blocked claim is ahead in line, and could take what the group gave up.
    if @blocked_below[group] < @blocked_below[root] { break }
    if @make_room(request.demand, group) is some(grants) {
      for grant in grants { @victims.push(Victim { grant, request: turn.at, group }) }
      usage.add(edit @planned, request)
      return true
    }
  }

  for node in request.lineage.nodes { @blocked_below[node] += 1 }
  false
}

// Chooses grants until the demand fits, and returns them. If it can't be made to fit, it chooses
// none.
fn Planner.make_room(edit self, demand: [Amount], group: Size) -> List<Size>? {
  claim if result is some(grants) {
    @has_room(demand) and every grant in grants { @is_needed(grant, demand) }
  }

  if @fits(demand) { return List<Size>() }
  if @searches[group].failed.any(smaller => every r, amount in smaller { amount <= demand[r] }) {
    return none
  }

  first_choices = @take_first_choices(demand, group)
  if @fits(demand) { return @choose_needed(first_choices, demand) }
  for candidate in first_choices { @give_back(candidate) }

  useful = @useful_candidates(demand, group)
  if @take_any_of(useful, demand, group) is some(taken) { return @choose_needed(taken, demand) }
  if @take_largest_of(useful, demand, group) is some(taken) { return @choose_needed(taken, demand) }
  @searches[group].failed.push(copy demand)
  none
}

// Returns the candidates that could give something that's short, with the first to be tried at the
// end. No others count toward `retries`.
fn Planner.useful_candidates(edit self, demand: [Amount], group: Size) -> List<Size> {
  @rewind(group)
  var useful = List<Size>()
  while @next_giver(demand, group) is some((candidate, r)) {
    @searches[group].givers[r].advance()
    if useful.last() != candidate and @can_give(candidate, r, group) { useful.push(candidate) }
  }

  useful.reversed()
}

// Takes candidates until the demand fits, and returns them. If it never does, it gives them back.
//
// Taking a small grant can put a tenant's larger one out of reach, so this backtracks. The problem
// is as hard as subset sum, so it gives up once `retries` has run out.
fn Planner.take_any_of(edit self, useful: [Size], demand: [Amount], group: Size) -> List<Size>? {
  claim if result is not none { @has_room(demand) }

  // These are positions in `useful`.
  var taken = List<Size>(), untried: Size = useful.size
  while not @fits(demand) {
    if untried > 0 {
      untried -= 1
      if @is_worth_taking(useful[untried], demand, group) {
        @take_away(useful[untried])
        taken.push(untried)
      }
    } else {
      last = try taken.pop()
      @give_back(useful[last])
      if last <= @retries {
        @retries -= last
        untried = last
      }
    }
  }

  taken.map(at => useful[at])
}

// The same, in one attempt that starts with the grants that make up most of some shortage. That's
// less fair, but finds what backtracking over many small grants would never get to.
fn Planner.take_largest_of(
  edit self,
  useful: [Size],
  demand: [Amount],
  group: Size,
) -> List<Size>? {
  claim if result is not none { @has_room(demand) }

  missing = List.filled_by(demand.size, r => {
    Amount(max(demand[r] - (@tree.capacity()[r] - @planned[root][r]), 0))
  })

  var by_size = useful.reversed().map(candidate => {
    (candidate, share.dominant(@grants[@candidates[candidate]].demand, missing, 1))
  })

  by_size.sort_with((a, b) => b.1.is_below(a.1))
  var taken = List<Size>()
  for (candidate, _) in by_size {
    if not @is_worth_taking(candidate, demand, group) { continue }
    @take_away(candidate)
    taken.push(candidate)
    if @fits(demand) { return taken }
  }

  for candidate in taken { @give_back(candidate) }
  none
}

// Takes each candidate that helps, in order, until the demand fits or none is left.
fn Planner.take_first_choices(edit self, demand: [Amount], group: Size) -> List<Size> {
  @rewind(group)
  var taken = List<Size>()
  while @next_giver(demand, group) is some((candidate, r)) {
    @searches[group].givers[r].advance()

    // A candidate can come up once for each resource.
    if taken.last() != candidate and @can_give(candidate, r, group) {
      @take_away(candidate)
      taken.push(candidate)
    }
  }

  taken
}

// Starts again from the first candidate, and forgets those that have nothing left to give.
fn Planner.rewind(edit self, group: Size) {
  for r in 0..@tree.resource_count {
    for candidate in @searches[group].givers[r].recall() {
      if @can_give(candidate, r, group) { @searches[group].givers[r].put_back(candidate) }
    }
  }
}

// Returns the next candidate for any resource that's short, and that resource.
fn Planner.next_giver(self, demand: [Amount], group: Size) -> (Size, Size)? {
  var next: (Size, Size)? = none
  for r, givers in @searches[group].givers {
    if @is_short(demand, r) and givers.peek() is some(candidate) {
      if next is some((best, _)) and best >= candidate { continue }
      next = (candidate, Size(r))
    }
  }

  next
}

fn Planner.is_worth_taking(self, candidate: Size, demand: [Amount], group: Size) -> Bool {
  any r in 0..demand.size { @is_short(demand, r) and @can_give(candidate, r, group) }
}

fn Planner.is_short(self, demand: [Amount], r: Size) -> Bool {
  demand[r] > @tree.capacity()[r] - @planned[root][r]
}

fn Planner.can_give(self, candidate: Size, r: Size, group: Size) -> Bool {
  grant = @grants[@candidates[candidate]]
  not @is_chosen[candidate]
    and grant.demand[r] > 0
    and not cuts_into_minimum(grant, group, @kept, @tree)
}

// Returns the grants of the candidates that were taken, apart from any that later ones made
// needless.
fn Planner.choose_needed(edit self, taken: [Size], demand: [Amount]) -> List<Size> {
  claim if (old self).has_room(demand) { @has_room(demand) }
  claim every grant in result { @is_needed(grant, demand) }

  var needed = List<Size>()
  for candidate in reverse taken {
    invariant every each in needed {
      each < @candidates.size and @is_needed(@candidates[each], demand)
    }

    if @fits_beside(@grants[@candidates[candidate]], demand) {
      @give_back(candidate)
    } else {
      needed.push(candidate)
    }
  }

  for candidate in needed { @is_chosen[candidate] = true }
  needed.reversed().map(candidate => @candidates[candidate])
}

spec fn Planner.has_room(self, demand: [Amount]) -> Bool {
  every r, amount in demand {
    amount == 0 or usage.held_by(@planned, root, r) + amount <= @tree.minimum_of(root, r)
  }
}

// If this grant were spared, something would be overcommitted once the demand is granted.
spec fn Planner.is_needed(self, grant: Size, demand: [Amount]) -> Bool {
  @grants.get(grant) is some(work) and any r, whole in @tree.capacity() {
    usage.held_by(@planned, root, r) + amount_of(work.demand, r) + amount_of(demand, r) > whole
  }
}

fn Planner.fits(self, demand: [Amount]) -> Bool {
  amounts.shortage(demand, @planned[root], @tree.capacity()) is none
}

// Whether there's room for both.
fn Planner.fits_beside(self, grant: Work, demand: [Amount]) -> Bool {
  every r, whole in @tree.capacity() { grant.demand[r] <= whole - @planned[root][r] - demand[r] }
}

fn Planner.take_away(edit self, candidate: Size) {
  grant = @grants[@candidates[candidate]]
  usage.subtract(edit @kept, grant)
  usage.subtract(edit @planned, grant)
}

fn Planner.give_back(edit self, candidate: Size) {
  grant = @grants[@candidates[candidate]]
  usage.add(edit @kept, grant)
  usage.add(edit @planned, grant)
}
