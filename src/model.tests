// The path model, which checks the method that the program and src/plain have in common. It has no
// masks or summaries, and follows one value at a time along every path, going into each call. So it
// can't handle recursion, or pointers to the stack.
import ./places { Place }

pub type Model { image: List<u32>, starts: List<Int> }

pub fn Model.new(image: [u32], starts: [Int]) -> Model { Model { image, starts } }

// `return_to` is none for a tail call, and for the first routine.
type Frame { start: Int, return_to: Int?, entry_sp: Int }

// A point on a path, and the places there that hold the value. Slots are from the first entry's sp.
type Point { at: Int, sp: Int, frames: List<Frame>, registers: List<Bool>, slots: List<Int> }

// A callee has returned to `next`.
type Return { callee: Frame, next: Point }

pub type Findings {
  pub readonly is_used: Bool = false,
  pub readonly is_restored: Bool = false,
  pub readonly is_lost: Bool = false,        // by some returning path
  pub readonly left_in: Set<Place> = Set(),  // by some returning path
  pub readonly loads_below_sp: Bool = false,
  pub readonly stores_below_sp: Bool = false,
  pub readonly sp_changes: Set<Int> = Set(),
  returns: List<Return> = [],
}

// Follows the value that a place holds on entry to a routine.
pub fn Model.follow(self, start: Int, place: Place) -> Findings {
  frames: List<Frame> = [Frame { start, return_to: none, entry_sp: 0 }]
  @search(Point { at: start, sp: 0, frames, registers: List.filled(15, false), slots: [] }, place)
}

// Lists each routine with each place whose value some caller uses after it returns.
pub fn Model.used_after_return(self, places: [Place]) -> Set<(Int, Place)> {
  var used = Set<(Int, Place)>()
  for start in @starts {
    for Return { callee, next } in @follow(start, :register(14)).returns {
      for place in places {
        if used.has((callee.start, place)) { continue }
        own = match place {
          :slot(offset) => Place.slot(callee.entry_sp + offset)
          else => place
        }

        if @search(Point { ..next, registers: List.filled(15, false) }, own).is_used {
          used.add((callee.start, place))
        }
      }
    }
  }

  used
}

fn Model.search(self, take first: Point, place: Place) -> Findings {
  first.put(place, true)
  var findings = Findings {}, seen = Set<Point>(), pending: List<Point> = [first]
  while pending.pop() is some(point) {
    if seen.add(point) { pending.append(@step(point, place, edit findings)) }
  }

  findings
}

fn Point.holds(self, place: Place) -> Bool {
  match place {
    :register(number) => number < 15 and @registers[number]
    :slot(offset) => @slots.has(offset)
  }
}

fn Point.put(edit self, place: Place, holds: Bool) {
  match place {
    :register(number) => @registers[number] = holds
    :slot(offset) => {
      @slots.retain(other => other != offset)
      if holds and offset >= @sp { @slots = (@slots + [offset]).sorted() }
    }
  }
}

fn Point.move_sp(edit self, amount: Int) {
  @sp += amount
  top = @sp
  @slots.retain(offset => offset >= top)
}

// Returns the points that can come next.
fn Model.step(self, point: Point, home: Place, edit findings: Findings) -> List<Point> {
  if @starts.has(point.at) and point.at != point.frames[point.frames.size - 1].start {
    frame = Frame { start: point.at, return_to: none, entry_sp: point.sp }
    return [Point { ..point, frames: point.frames + [frame] }]
  }

  word = @image[point.at]
  [a, b, c] = [20, 16, 0].map(shift => Place.register(u8((word >> shift) & 15))) else panic("three")
  (n, target, is_stack) = (Int(i16.wrap(word)), Int(word & 0xf_ffff), b == :register(15))
  var next = Point { ..point, at: point.at + 1 }
  var uses = List<Place>(), set: Place? = none, copied: (Place, Place)? = none
  match word >> 24 {
    0x02 => return leave(point, home, edit findings)
    0x10 => copied = (a, b)
    0x11 | 0x34 => set = a
    0x13 if is_stack => next.move_sp(n)
    0x20 => (uses, set) = ([b, c], a)
    0x30 => if is_stack { copied = (a, :slot(point.sp + n)) } else { (uses, set) = ([b], a) }
    0x31 => if is_stack { copied = (:slot(point.sp + n), a) } else { uses = [a, b] }
    0x32 => {
      next.move_sp(-1)
      copied = (:slot(next.sp), a)
    }
    0x33 => {
      next.move_sp(1)
      copied = (a, :slot(point.sp))
    }
    0x35 => uses = [a]
    0x42 => uses = [a, b]
    0x50 => next.at = target
    0x51 => {
      next.frames.push(Frame { start: target, return_to: next.at, entry_sp: point.sp })
      next.at = target
    }
    else => panic("the sloppy programs have no other instructions")
  }

  findings.loads_below_sp |= word >> 24 == 0x30 and is_stack and n < 0
  findings.stores_below_sp |= word >> 24 == 0x31 and is_stack and n < 0
  findings.is_used |= uses.any(place => point.holds(place))
  if set is some(place) { next.put(place, false) }
  if copied is some((to, from)) {
    next.put(to, point.holds(from))
    findings.is_restored |= to == home and point.holds(from)
  }

  if word >> 24 == 0x42 { [Point { ..next, at: next.at + n }, next] } else { [next] }
}

fn leave(point: Point, home: Place, edit findings: Findings) -> List<Point> {
  var next = copy point, finished = List<Frame>()
  while next.frames.pop() is some(frame) {
    finished.push(frame)
    next.at = frame.return_to else continue
    for callee in finished { findings.returns.push(Return { callee, next }) }
    return [next]
  }

  findings.is_lost |= not point.holds(home)
  findings.sp_changes.add(point.sp)
  for number, holds in point.registers {
    if holds { findings.left_in.add(:register(u8(number))) }
  }

  for offset in point.slots { findings.left_in.add(:slot(offset)) }
  []
}
