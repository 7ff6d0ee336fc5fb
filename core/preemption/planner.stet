// Proposes a plan, in one pass over the claims in the order that they'd be granted.
//
// Grants that are under notice are tried first, in the order that they were chosen, so that their
// deadlines stand. A plan has only the victims that its claims need just now. setbacks.stet adds
// those whose notices are firm.
part one_transfer

import ../amounts { Amount }
import ../claims { is_claim_below }
import ../ledger { Ledger, may_take }
import ../minimums { fits_under }
import ../queue { Queue, Turn }
import ../tree { Tree, root }
import ../usage { Usage, Work }
import ./cutbacks { Cutbacks }
import ./needless { Stop }
import ./plan { Brief, Plan, Victim, are_for_claims, asks_for, cost_of_pass }
import ./rehearsal { all_reach }
import ./search { Search, Step }
import ./view { View }

type Planner {
  tree: read Tree,
  held: read Usage,
  requests: [Work],
  grants: [Work],
  search: Search,
  // How many of the search's candidates come first because they're under notice.
  noticed_count: Size,
  // Their grants are positions in `grants`, and their requests in `requests`.
  victims: List<Victim<Size>> = [],
  // Positions in `requests`. A claim can come up again, for a group above its first guarantor.
  placed: List<Size> = [],
  blocked: Set<Size> = Set(),
  // For each node, how many claims at or below it were blocked.
  blocked_below: List<Int>,
  repeaters: read Set<Size>,
  cutbacks: Cutbacks,
  // Whether any grant uses more than one resource.
  has_mixed_grants: Bool,
}

pub fn propose<Id: Key + Copy + Owned>(
  view: View<Id>,
  brief: Brief<Id>,
  cutbacks: Cutbacks,
) -> Plan<Id> {
  claim are_for_claims(result.victims, view)

  requests = view.waiting.values()
  var queue = Queue.new(view.tree, requests, view.ledger.held)
  if not queue.has_claims() { return Plan {} }

  grants = view.ledger.grants.map((_, grant) => grant.work)
  noticed = brief.earlier.filter_map(id => view.ledger.grants.position(id).map(at => Size(at)))
  var planner = Planner {
    tree: view.tree,
    held: view.ledger.held,
    requests,
    grants,
    search: Search(view.tree, grants, noticed, view.ledger.held, brief.search_limit),
    noticed_count: noticed.size,
    blocked_below: List.filled(view.tree.nodes.size, 0),
    repeaters: brief.repeaters,
    cutbacks,
    has_mixed_grants: grants.any(grant => grant.demand.count(amount => amount > 0) > 1),
  }

  // Claims are planned in the order that they'd be granted. That leaves out those that earlier ones
  // would push beyond the minimum, and those that a blocked one shuts out.
  var blocked_turns = List<Turn>()
  while queue.next(planner.search.planned) is some(turn) and turn.guarantor != root {
    // Each victim so far is for a request that's a claim as things really stand.
    invariant planner.takes_only_for_claims()

    // The plan may leave a group under its minimum, but that's no claim until it has happened.
    if not planner.is_within_minimum(turn, view.ledger.held) { continue }
    if planner.place(turn) {
      queue.serve(turn, planner.search.planned)
      planner.blocked.swap_remove(turn.at)
    } else {
      blocked_turns.push(turn)
    }
  }

  if cutbacks.are_any()
      and not planner.victims.any(victim => victim.is_transfer())
      and planner.with_one_transfer(blocked_turns, view, brief) is some(fuller) {
    return fuller
  }

  planner.finish(view, brief)
}

// Leaves out the victims that are needless, and names the rest.
fn Planner.finish<Id: Key + Copy + Owned>(edit self, view: View<Id>, brief: Brief<Id>) -> Plan<Id> {
  proved require @is_planning(view) and @takes_only_for_claims()
  claim are_for_claims(result.victims, view)

  chosen_count = @victims.size
  @add_standing_notices(view.ledger)
  stops = @victims.map(victim => stop_of(victim, view.ledger, brief))
  surplus = usage.free(@search.planned, @tree)
  var is_needless = List.filled(stops.size, false)
  for at in needless.find(stops, @requests, @placed, surplus, view.ledger.held, @tree) {
    is_needless[at] = true
  }

  var victims = List<Victim<Id>>(), choices = List<Id>()
  for at, victim in @victims {
    grant = view.ledger.grants.key_at(victim.grant)
    if at < chosen_count or not is_needless[at] { choices.push(grant) }
    if is_needless[at] { continue }
    request = view.waiting.key_at(victim.request)
    victims.push(Victim { grant, request, group: victim.group, resource: victim.resource })
  }

  Plan {
    victims,
    choices,
    blocked: @blocked.map(at => view.waiting.key_at(at)),
    placed: @placed,
    is_short: List.filled_by(@tree.resource_count, r => @is_short_for_claims(r)),
    cutbacks: @cutbacks,
    may_keep_out: brief.may_keep_out,
  }
}

spec fn Planner.is_planning<Id: Key + Copy + Owned>(self, view: View<Id>) -> Bool {
  identical(@tree, view.tree) and @held == view.ledger.held and @requests == view.waiting.values()
}

spec fn Planner.takes_only_for_claims(self) -> Bool {
  every victim in @victims {
    @requests.get(victim.request) is some(work)
      and is_claim_below(work, victim.group, @held, @tree)
      and asks_for(work.demand, victim.resource)
  }
}

// Those that are overdue all go now.
fn stop_of<Id: Key + Copy + Owned>(
  victim: Victim<Size>,
  ledger: Ledger<Id>,
  brief: Brief<Id>,
) -> Stop {
  grant = ledger.grants.value_at(victim.grant)
  Stop {
    work: grant.work,
    deadline: max(grant.notice?.deadline() else (brief.now + brief.notice), brief.now),
    is_noticed: grant.notice is not none,
    harm: Step { group: victim.group, by_resource: victim.resource is not none }.position(),
  }
}

// Finds room for a claim, and returns whether it could. It first leaves every group's minimum in
// force. Then it lets the groups above the guarantor, from the top down, move capacity between
// their own members.
fn Planner.place(edit self, turn: Turn) -> Bool {
  proved require @is_claim(turn)
  claim if (old self).takes_only_for_claims() { @takes_only_for_claims() }

  request = @requests[turn.at]
  for group in request.lineage.nodes {
    if group == turn.guarantor or not @cutbacks.allow(group != root, false, @victims.size) { break }

    // An outsider's blocked claim is ahead in line, and could take what the group gave up.
    if @blocked_below[group] < @blocked_below[root] { break }
    if @choose(request, group) is some(chosen) {
      for (candidate, resource) in chosen {
        @search.mark_chosen(candidate)
        grant = @search.candidates[candidate]
        @victims.push(Victim { grant, request: turn.at, group, resource })
      }

      @search.add_claim(request)
      @placed.push(turn.at)
      return true
    }
  }

  @block(turn)
  false
}

fn Planner.block(edit self, turn: Turn) {
  for node in @requests[turn.at].lineage.nodes { @blocked_below[node] += 1 }
  @blocked.add(turn.at)
}

fn Planner.is_within_minimum(self, turn: Turn, held: Usage) -> Bool {
  fits_under(@requests[turn.at].demand, turn.guarantor, held, @tree)
}

spec fn Planner.is_claim(self, turn: Turn) -> Bool {
  @requests.get(turn.at) is some(work)
    and work.is_under(turn.guarantor)
    and claims.is_within(work, turn.guarantor, @held, @tree)
}

// A notice that no claim has asked for this time may still let one start sooner. This adds those
// that could go on the same terms as some victim, and that leave minimums whole in each resource
// that the claims are short of.
fn Planner.add_standing_notices<Id: Key + Copy + Owned>(edit self, ledger: Ledger<Id>) {
  claim every victim in @victims {
    any was in old @victims { victim.has_terms_of(was) }
  }

  var precedents = List<Victim<Size>>()
  for victim in @victims {
    invariant every each in precedents { @victims.has(each) }

    if victim.is_transfer() or precedents.any(each => each.resource == victim.resource) { continue }
    precedents.push(victim)
  }

  precedents.sort_by(each => each.resource is not none)
  count = @search.candidates.size
  for candidate in reverse Size(count - @noticed_count)..count {
    at = @search.candidates[candidate]
    if @search.is_chosen[candidate] or ledger.grants.value_at(at).notice is none { continue }

    grant = @grants[at]
    kept = @search.kept
    precedent = precedents.first_where(each => may_take(grant, root, each.resource, kept, @tree))
      else continue

    is_harmless = every r, amount in grant.demand {
      amount == 0
        or not @is_short_for_claims(Size(r))
        or may_take(grant, root, Size(r), kept, @tree)
    }

    if not is_harmless { continue }
    @search.take_away(candidate)
    @victims.push(Victim { ..precedent, grant: at })
  }
}

// Takes candidates that make room for the demand and leave minimums whole in every resource.
// Failing that, it takes each for the sake of one resource, which it returns too.
fn Planner.choose(edit self, request: Work, group: Size) -> List<(Size, Size?)>? {
  claim if result is some(chosen) {
    every (_, resource) in chosen { asks_for(request.demand, resource) }
  }

  demand = request.demand
  if @search.make_room(demand, Step { group, by_resource: false }) is some(taken) {
    return taken.map(candidate => (candidate, none))
  }

  // With no mixed grants, this would only pay for the same search again.
  if not @has_mixed_grants or @repeaters.has(request.lineage.last()) { return none }
  if not @cutbacks.allow(group != root, true, @victims.size) { return none }
  step = Step { group, by_resource: true }
  taken = try @search.make_room(demand, step)
  @search.order_of_taking(taken, demand, step) else panic("the search only takes what it may")
}

// Whether the claims that have been placed need more than is free now.
fn Planner.is_short_for_claims(self, r: Size) -> Bool {
  @search.planned[root][r] - @search.kept[root][r] > @tree.capacity()[r] - @held[root][r]
}
