import ./tree { Lineage }

fn group_with_two_members() -> Ledger<Text> {
  var ledger = Ledger<Text>.new(2)
  for _ in 0..3 { ledger.add_node() }
  ledger
}

fn work_of(member: Size, take demand: List<Amount>) -> Work {
  Work { serial: 0, lineage: Lineage.of_root().child(1).child(member), demand }
}

test "a grant counts toward its tenant and each group above, until it's released" {
  var ledger = group_with_two_members()
  expect ledger.grant("a", work_of(2, [1, 4]), [9, 18])
  expect ledger.grant("b", work_of(3, [3, 1]), [9, 18])
  expect ledger.held == [[4, 5], [4, 5], [1, 4], [3, 1]]
  expect ledger.release("a")
  expect not ledger.release("a")
  expect ledger.held == [[3, 1], [3, 1], [0, 0], [3, 1]]
}

test "work has to fit in every resource" {
  var ledger = group_with_two_members()
  expect ledger.grant("a", work_of(2, [1, 17]), [9, 18])
  expect not ledger.grant("b", work_of(3, [1, 2]), [9, 18])
  expect ledger.grant("b", work_of(3, [8, 1]), [9, 18])
}

fn tree_with(group_minimum: List<Amount>, member_minimum: List<Amount>) -> Tree {
  var tree = Tree.new([9, 18])
  group = tree.add(root, 1, group_minimum)
  _ = tree.add(group, 1, member_minimum)
  _ = tree.add(group, 1, [0, 0])
  tree
}

test "a grant is held until it has had its full notice" {
  var ledger = group_with_two_members()
  tree = tree_with([0, 0], [0, 0])
  start = Moment.epoch()
  expect ledger.grant("a", work_of(2, [1, 4]), [9, 18])
  expect not ledger.revoke_if_due("a", root, none, start + 1h, tree)
  ledger.give_notice("a", GivenNotice { start, length: 30s })
  expect not ledger.revoke_if_due("a", root, none, start + 30s - 1us, tree)
  expect ledger.held[root] == [1, 4]
  expect ledger.revoke_if_due("a", root, none, start + 30s, tree)
  expect ledger.held[root] == [0, 0]
}

test "a notice isn't cut short by the end of time" {
  last = Moment.epoch() + Duration.from_seconds(Int.max_value())
  notice = GivenNotice { start: last - 1s, length: 30s }
  expect not Grant { work: work_of(2, [1, 1]), notice }.is_due(last)
}

test "a minimum is protected at every level, in each resource that the work uses" {
  held: Usage = [[4, 1], [4, 1], [4, 1], [0, 0]]
  expect may_take(work_of(2, [2, 0]), root, none, held, tree_with([2, 5], [2, 5]))
  expect not may_take(work_of(2, [3, 0]), root, none, held, tree_with([2, 5], [2, 5]))
  expect not may_take(work_of(2, [2, 1]), root, none, held, tree_with([2, 5], [2, 5]))
  expect not may_take(work_of(2, [2, 0]), root, none, held, tree_with([3, 0], [0, 0]))
}

test "a group's minimum doesn't count against a claim from inside it, but a member's does" {
  held: Usage = [[4, 1], [4, 1], [4, 1], [0, 0]]
  expect may_take(work_of(2, [2, 0]), 1, none, held, tree_with([4, 0], [2, 0]))
  expect not may_take(work_of(2, [3, 0]), 1, none, held, tree_with([4, 0], [2, 0]))
}

test "work that's taken for one resource has to use it, and is shielded only by that one" {
  held: Usage = [[4, 1], [4, 1], [4, 1], [0, 0]]
  expect may_take(work_of(2, [2, 1]), root, 0, held, tree_with([2, 5], [2, 5]))
  expect not may_take(work_of(2, [2, 1]), root, 1, held, tree_with([2, 5], [2, 5]))
  expect not may_take(work_of(2, [2, 1]), root, 0, held, tree_with([3, 0], [0, 0]))
  expect not may_take(work_of(2, [2, 0]), root, 1, held, tree_with([0, 0], [0, 0]))
}
