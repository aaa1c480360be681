// Where jumps and calls through registers go, as the user says or as a loaded constant does.
import ./processor { Address }

// The instruction at `at` may go to any address from `first` to `last`.
pub data TargetRange { at: Address, first: Address, last: Address } where first <= last

TargetRange is Ordered

// The ranges are in order, and none overlap. They aren't spelled out, since one short line can give
// a million targets.
pub type Targets {
  pub readonly ranges: List<TargetRange>,       // those that were given
  pub readonly loaded: List<TargetRange> = [],  // these count only where none were given
}

// All that's outside the image is unknown code, so the first address there stands for the rest.
pub fn Targets.new(given: [TargetRange], image_size: Size) -> Targets {
  // No target is lost, and none is made up or put down to another instruction.
  claim every at: Address {
    every to: Address {
      if to < image_size { gives(result.ranges, at, to) == gives(given, at, to) }
    }
  }

  claim every range in given {
    range.last < image_size or gives(result.ranges, range.at, image_size)
  }

  Targets { ranges: merged(given.sorted().map(range => range.cut_off_at(image_size))) }
}

fn TargetRange.cut_off_at(self, end: Size) -> TargetRange {
  TargetRange { at: @at, first: min(@first, end), last: min(@last, end) }
}

// Every order of the ranges gives the same targets, so nothing after this can depend on it.
pub proof fn order_is_forgotten(first: [TargetRange], second: [TargetRange], image_size: Size) {
  require is_permutation(first, second)

  claim identical(Targets(first, image_size), Targets(second, image_size))

  prove identical(first.sorted(), second.sorted())
}

pub spec fn gives(ranges: [TargetRange], at: Int, to: Int) -> Bool {
  any range in ranges { range.at == at and range.first <= to <= range.last }
}

fn merged(sorted: [TargetRange]) -> List<TargetRange> {
  claim every at: Int {
    every to: Int { gives(result, at, to) == gives(sorted, at, to) }
  }

  var ranges = List<TargetRange>()
  for range in sorted {
    if ranges.last() is some(latest)
        and latest.at == range.at
        and latest.first <= range.first <= latest.last {
      ranges[ranges.size - 1] = TargetRange { ..latest, last: max(latest.last, range.last) }
    } else {
      ranges.push(range)
    }
  }

  ranges
}

pub const no_targets = Targets { ranges: [] }

// `loaded` is in order of address.
pub fn Targets.with_loaded(take self, take loaded: List<TargetRange>) -> Targets {
  Targets { ranges: take @ranges, loaded }
}

// It's empty if the instruction has no targets.
pub fn Targets.of(self, at: Address) -> [TargetRange] {
  given = ranges_at(@ranges, at)
  if given.is_empty() { ranges_at(@loaded, at) } else { given }
}

pub fn Targets.are_given_for(self, at: Address) -> Bool { not ranges_at(@ranges, at).is_empty() }

fn ranges_at(ranges: [TargetRange], at: Address) -> [TargetRange] {
  later = ranges[ranges.partition_point(range => range.at < at)..]
  later[..later.partition_point(range => range.at == at)]
}

pub inline fn each_address(ranges: [TargetRange], visit: fn(Address)) {
  for range in ranges {
    for address in range.first..=range.last { visit(address) }
  }
}

pub inline fn any_address(ranges: [TargetRange], test: fn(Address) -> Bool) -> Bool {
  for range in ranges {
    for address in range.first..=range.last {
      if test(address) { return true }
    }
  }

  false
}

pub fn address_count(ranges: [TargetRange]) -> Int {
  ranges.sum(range => range.last - range.first + 1)
}
