import ./tree { Lineage }

fn group_with_two_members() -> Ledger<Text> {
  var ledger = Ledger<Text>.new(2)
  for _ in 0..3 { ledger.add_node() }
  ledger
}

fn work_of(member: Size, take demand: List<Amount>) -> Work {
  Work { serial: 0, lineage: Lineage.of_root().child(1).child(member), demand }
}

test "a grant counts toward its tenant and each group above, until it's released" {
  var ledger = group_with_two_members()
  expect ledger.grant("a", work_of(2, [1, 4]), [9, 18])
  expect ledger.grant("b", work_of(3, [3, 1]), [9, 18])
  expect ledger.held == [[4, 5], [4, 5], [1, 4], [3, 1]]
  expect ledger.release("a")
  expect not ledger.release("a")
  expect ledger.held == [[3, 1], [3, 1], [0, 0], [3, 1]]
}

test "work has to fit in every resource" {
  var ledger = group_with_two_members()
  expect ledger.grant("a", work_of(2, [1, 17]), [9, 18])
  expect not ledger.grant("b", work_of(3, [1, 2]), [9, 18])
  expect ledger.grant("b", work_of(3, [8, 1]), [9, 18])
}
