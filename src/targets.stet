// Where the user says that jumps and calls through registers go.
import ./processor { Address }

// The instruction at `at` may go to any address from `first` to `last`.
pub data TargetRange { at: Address, first: Address, last: Address } where first <= last

TargetRange is Ordered

// The ranges are in order, and none overlap. They aren't spelled out, since one short line can give
// a million targets.
pub type Targets { pub readonly ranges: List<TargetRange> }

// All that's outside the image is unknown code, so the first address there stands for the rest.
pub fn Targets.new(given: [TargetRange], image_size: Size) -> Targets {
  var ranges = given.map(range => TargetRange {
    at: range.at,
    first: min(range.first, image_size),
    last: min(range.last, image_size),
  })

  ranges.sort()
  Targets { ranges: merged(ranges) }
}

fn merged(sorted: [TargetRange]) -> List<TargetRange> {
  var ranges = List<TargetRange>()
  for range in sorted {
    if ranges.last() is some(latest) and latest.at == range.at and range.first <= latest.last {
      ranges[ranges.size - 1] = TargetRange { ..latest, last: max(latest.last, range.last) }
    } else {
      ranges.push(range)
    }
  }

  ranges
}

pub const no_targets = Targets { ranges: [] }

// It's empty if the instruction has no targets.
pub fn Targets.of(self, at: Address) -> [TargetRange] {
  later = @ranges[@ranges.partition_point(range => range.at < at)..]
  later[..later.partition_point(range => range.at == at)]
}

pub inline fn each_address(ranges: [TargetRange], visit: fn(Address)) {
  for range in ranges {
    for address in range.first..=range.last { visit(address) }
  }
}

pub inline fn any_address(ranges: [TargetRange], test: fn(Address) -> Bool) -> Bool {
  for range in ranges {
    for address in range.first..=range.last {
      if test(address) { return true }
    }
  }

  false
}

pub fn address_count(ranges: [TargetRange]) -> Int {
  ranges.sum(range => range.last - range.first + 1)
}
