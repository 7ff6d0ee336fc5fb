// Random runs that once found a bug.
//
// Each is kept only as a seed. If a draw in generators.tests or harness.tests changes, these tests
// will still pass, but on other runs, which no longer show what their titles say.
import ./generators { check_busy_run, check_crowded_run, check_sibling_run, check_staggered_run }

test "a claim that could be served on its own isn't left blocked with the rest" {
  check_sibling_run(each(128, 182, 395, 767))
}

test "a claim whose first choice of grants would go to someone else is served by another" {
  check_sibling_run(each(5210, 27930, 47340, 58396))
}

test "asking again moves no notice for a claim on a sibling" {
  check_sibling_run(each(863, 1459, 3592, 5795, 6895))
}

test "a sibling's notice doesn't start again for ever, even if something is changed each time" {
  check_sibling_run(97677, fidgets: each(false, true))
}

test "a firm notice isn't carried out if its claim would start without it" {
  check_busy_run(each(1571, 2344, 3178, 56765, 57521, 75505))
}

test "a claim that keeps to its firm notices is still served in the end" { check_busy_run(155869) }

test "grants whose notices start again stay with the same claim, and so come due together" {
  check_crowded_run(1106368)
}

test "notices that start again come due with the rest, even if the clock has gone back" {
  check_crowded_run(34359738376)
}

test "a long series of deadlines ends with every claim served" {
  check_crowded_run(8268686485216410702)
}

test "a claim on a sibling is blocked if the sibling would claim the room back first" {
  check_crowded_run(34218)
}

test "a blocked claim on a sibling doesn't hold up one that leaves its sibling's minimums whole" {
  check_crowded_run(56714)
}

test "a claim on a sibling isn't blocked by what a later claim would take for one resource" {
  check_crowded_run(each(93991, 191792))
}

test "grants that were left out of an old plan don't hide room from the next" {
  check_crowded_run(220755)
}

test "notices are judged by the order that claims really start in" {
  check_staggered_run(each(2507, 20889))
}
