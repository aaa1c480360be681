// Findings about many routines, kept in the order that they were made. Each routine's are linked.

pub type Journal<T> { last: List<u32>, entries: List<Entry<T>> = [] }

type Entry<T> { finding: T, previous: u32 }

const no_entry = u32.max_value()

// It has room for a few findings about each routine, which takes no memory until it's used.
pub fn Journal.new<T>(routine_count: Int) -> Journal<T> {
  var made = Journal<T> { last: List.filled(routine_count, no_entry) }
  made.entries.reserve(4 * routine_count)
  made
}

pub inline fn Journal.add<T>(edit self, id: Int, take finding: T) {
  @entries.push(Entry { finding, previous: @last[id] })
  @last[id] = u32(@entries.size - 1)
}

// Gives each routine a new number. `numbers` has the old ones, in the new order.
pub fn Journal.renumber<T>(edit self, numbers: [u32]) {
  @last = numbers.map(number => @last[number])
}

// Visits a routine's findings, from the latest back.
pub inline fn Journal.each<T>(self, id: Int, visit: fn(T)) {
  var index = @last[id]
  while index != no_entry {
    visit(@entries[index].finding)
    index = @entries[index].previous
  }
}

// Brings the findings for some routines into the cache. Their links are followed side by side, so
// that the waits for memory overlap.
pub fn Journal.prefetch<T>(self, first: Int, end: Int) {
  var links = @last[first..end].filter(index => index != no_entry)
  while not links.is_empty() {
    for index in links { @entries.prefetch(index) }
    var kept = 0
    for link in 0..links.size {
      links[kept] = @entries[links[link]].previous
      kept += Int(links[kept] != no_entry)
    }

    links.truncate(kept)
  }
}
