import random

test "each target comes once and in order, and one stands for all outside the image" (seed: u64) {
  var rng = random.new(seed)
  given = List.filled_by(rng.below(12), _ => {
    first = rng.below(24)
    TargetRange { at: rng.below(3), first, last: first + rng.below(3) * rng.below(5) }
  })

  targets = Targets(given, 20)
  for at in 0..4 {
    var expected = Set<Int>(), found = List<Int>()
    for range in given.filter(other => other.at == at) {
      for address in range.first..=range.last { expected.add(min(address, 20)) }
    }

    each_address(targets.of(at), address => found.push(address))
    expect found == expected.keys().sorted()
  }
}
