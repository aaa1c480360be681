// What a routine's returning paths do to its places.
import ./places { Place }
import ./trace { Trace }
import ./value { Value }

// Each number is an instruction's position or, in a Signature, its address.
pub type Fate =
  | untouched
  | restored(saved_at: u32, restored_at: u32)
  | unsure(doubted_at: u32?)
  | returned(set_at: u32, call_at: u32, is_sometimes_unchanged: Bool)
  | destroyed(set_at: u32)

pub fn Fate.is_preserved(self) -> Bool { self is :untouched | :restored(_, _) }

// Whether a changed value is a result is decided later.
pub inline fn fate_of(place: Place, value: Value, set_at: u32, trace: Trace) -> Fate {
  // A place is called preserved exactly if it can hold nothing but its own value, with no doubt.
  claim result.is_preserved() == value.is_original(place)
  claim if place is :register(number) {
    result.is_preserved() == (value.origins() == u64(1) << Int(number))
  }

  if not value.seems_original(place) { return :destroyed(set_at) }
  if value.is_doubtful() { return :unsure(trace.doubted.position_for(place)) }

  match (trace.copied.position_for(place), trace.restored.position_for(place)) {
    (some(saved_at), some(restored_at)) => :restored(saved_at, restored_at)
    else => :untouched
  }
}

// How far sp has moved when the routine returns, in words.
pub type StackChange = exactly(i32) | probably(i32) | unknown

// `top` is what sp holds.
pub fn StackChange.of(top: Value) -> StackChange {
  words = top.stack_offset() else return :unknown
  if top.is_doubtful() { :probably(i32(words)) } else { :exactly(i32(words)) }
}

pub data Exit { stack_change: StackChange, may_overwrite_caller: Bool }
