// Random runs with fresh seeds. Add the seed of one that fails to old_failures.tests.
import ./generators {
  check_busy_run, check_crowded_run, check_run, check_sibling_run, check_staggered_run,
  random_setup,
}
import ./harness { Setup }

test "the scheduler keeps the rules of the model" (seed: u64) {
  set_time_limit(120s)
  check_run(seed, Setup {})
}

test "the model's rules hold with any notice and search limit, and resubmitted work" (seed: u64) {
  set_time_limit(120s)
  check_run(seed, random_setup(seed))
}

test "the model's rules hold when groups are promised nearly everything" (seed: u64) {
  set_time_limit(120s)
  check_crowded_run(seed)
}

test "the model's rules hold when requests have a patience" (seed: u64) {
  set_time_limit(120s)
  check_run(seed, Setup { ..random_setup(seed), reserves: true })
}

test "the model's rules hold with a patience, when groups are promised nearly all" (seed: u64) {
  set_time_limit(120s)
  check_crowded_run(seed, reserves: true)
}

test "the model's rules hold when the notice is set between calls" (seed: u64, reserves: Bool) {
  set_time_limit(120s)
  check_run(seed, Setup { ..random_setup(seed), reserves, sets_notice: true })
}

test "the model's rules hold when the notice is set, and groups are promised nearly all" (
  seed: u64,
) {
  set_time_limit(120s)
  check_crowded_run(seed, reserves: seed % 2 == 0, sets_notice: true)
}

test "the model's rules hold when jobs obey their notices" (seed: u64, is_crowded: Bool) {
  set_time_limit(120s)
  if is_crowded {
    check_crowded_run(seed, obeys: true)
  } else {
    check_run(seed, Setup { ..random_setup(seed), obeys: true })
  }
}

test "claims on siblings don't hold each other up for good" (seed: u64, fidgets: Bool) {
  set_time_limit(120s)
  check_sibling_run(seed, fidgets)
}

test "the model's rules hold while short jobs come and go" (seed: u64) {
  set_time_limit(120s)
  check_busy_run(seed)
}

test "a notice stands just if it lets some claim start sooner" (seed: u64) {
  check_staggered_run(seed)
}

test "notices of different lengths stand just if they let some claim start sooner" (seed: u64) {
  check_staggered_run(seed, sets_notice: true)
}
