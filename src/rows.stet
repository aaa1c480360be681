// Groups places by what's said about them, as the lines of a signature do.
import ./places { Places }

pub data Row<T> { places: Places, evidence: T }

// No two rows have the same evidence, and none is empty.
pub type Rows<T> { pub readonly list: List<Row<T>> = [], pub readonly places: Places = Places {} }

pub fn Rows.new<T>() -> Rows<T> { Rows {} }

pub fn Rows.clear<T>(edit self) {
  @list.clear()
  @places = Places {}
}

// A place keeps the first evidence that it's given.
pub inline fn Rows.add<T: Equal + Plain>(edit self, places: Places, evidence: T) {
  claim @places == (old @places).union(places)

  // No place gets another's evidence.
  claim every index, row in @list {
    if (old @list).get(index) is some(before) {
      row.evidence == before.evidence
        and (row.places == before.places
          or (row.evidence == evidence
            and row.places == before.places.union(places.without(old @places))))
    } else {
      row.evidence == evidence and row.places == places.without(old @places)
    }
  }

  new = places.without(@places)
  if new.is_empty() { return }
  @places = @places.union(new)
  for edit row in @list {
    if row.evidence == evidence {
      row.places = row.places.union(new)
      return
    }
  }

  @list.push(Row { places: new, evidence })
}

// Puts the rows in order of their first places. There are only a few, and they're nearly in order.
pub fn Rows.sort<T: Equal + Plain>(edit self) {
  claim every row in @list { (old @list).has(row) }

  for next in 1..@list.size {
    row = copy @list[next]
    var at = next
    while at > 0 and @list[at - 1].places.first_position() > row.places.first_position() {
      @list[at] = @list[at - 1]
      at -= 1
    }

    @list[at] = row
  }
}
