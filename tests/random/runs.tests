// Random runs with fresh seeds. Add the seed of one that fails to old_failures.tests.
import ./generators {
  check_busy_run, check_crowded_run, check_run, check_sibling_run, check_staggered_run,
  random_setup,
}
import ./harness { Setup }

test "the scheduler keeps the rules of the model" (seed: u64) {
  set_time_limit(120s)
  check_run(seed, Setup {})
}

test "it keeps them with any notice and search limit, and if revoked work comes back" (seed: u64) {
  set_time_limit(120s)
  check_run(seed, random_setup(seed))
}

test "it keeps them when groups are promised nearly everything" (seed: u64) {
  set_time_limit(120s)
  check_crowded_run(seed)
}

test "it keeps them when requests have a patience" (seed: u64) {
  set_time_limit(120s)
  check_run(seed, Setup { ..random_setup(seed), reserves: true })
}

test "it keeps them with a patience, when groups are promised nearly everything" (seed: u64) {
  set_time_limit(120s)
  check_crowded_run(seed, reserves: true)
}

test "it keeps them when the notice is set between calls" (seed: u64, reserves: Bool) {
  set_time_limit(120s)
  check_run(seed, Setup { ..random_setup(seed), reserves, sets_notice: true })
}

test "it keeps them when it's set, and groups are promised nearly everything" (seed: u64) {
  set_time_limit(120s)
  check_crowded_run(seed, reserves: seed % 2 == 0, sets_notice: true)
}

test "it keeps them when jobs obey their notices" (seed: u64, is_crowded: Bool) {
  set_time_limit(120s)
  if is_crowded {
    check_crowded_run(seed, obeys: true)
  } else {
    check_run(seed, Setup { ..random_setup(seed), obeys: true })
  }
}

test "claims on siblings don't hold each other up for good" (seed: u64, fidgets: Bool) {
  set_time_limit(120s)
  check_sibling_run(seed, fidgets)
}

test "it keeps the rules while short jobs come and go" (seed: u64) {
  set_time_limit(120s)
  check_busy_run(seed)
}

test "a notice stands just if it lets some claim start sooner" (seed: u64) {
  check_staggered_run(seed)
}

test "that's so too if notices are of different lengths" (seed: u64) {
  check_staggered_run(seed, sets_notice: true)
}
