// Compares the package with a plain version that copies everything for each snapshot. It reaches
// the sizes and edges that model.tests doesn't, and checks `old_version_count` exactly.

import random
import returns { PrecinctId, Results }
import ./full_copies { World, compare_run, pick, random_ids, random_world }

test "every answer is what a full copy would give, and just what's needed is kept" (seed: Int) {
  set_time_limit(120s)
  var rng = random.new(seed)
  world = random_world(edit rng, pick(edit rng, [2, 3, 6, 20, 21, 31, 33, 70]))
  results = Results.new(rng.below(1 << 62))
  compare_run(results, edit rng, world, steps: 60, max_batch: 3, inspect: (_, _) => {})
}

test "that holds for long batches too, and a table that grows under its readers" {
  set_time_limit(120s)
  var rng = random.new(each(1, 2))
  precincts = random_ids(edit rng, 2000).map(id => PrecinctId(id))
  world = World { ..random_world(edit rng, 5), precincts, first_revision: 0 }
  results = Results.new(rng.below(1 << 62))
  compare_run(results, edit rng, world, steps: 30, max_batch: 1000, inspect: (_, _) => {})
}
