import random

const build = Build { image: "new", revision: 1 }

// The model's school is too small to fill a block.
test "machines that lack a component are counted in any block" (seed: Int) {
  var rng = random.new(seed), roster = Roster()
  machine_count = 2 * block_size + 1
  for n in 0..machine_count { roster.mark("pc{n}", build, ["cpu", "gpu"], true) }

  // These include the machines on both sides of each boundary.
  edges = [0, block_size - 1, block_size, 2 * block_size - 1, 2 * block_size]
  var without_cpu = Set<Int>(), without_gpu = Set<Int>()
  for _ in 0..40 {
    n = edges[rng.below(edges.size)]
    is_cpu = rng.below(2) == 0
    is_failing = rng.below(3) > 0
    roster.mark("pc{n}", build, [if is_cpu { "cpu" } else { "gpu" }], is_failing)

    edit without = if is_cpu { without_cpu } else { without_gpu }
    if is_failing { without.swap_remove(n) } else { without.add(n) }
    expect roster.count_lacking(build, "cpu", "gpu")
      == min(without_gpu.difference(without_cpu).size, 2)
  }
}
