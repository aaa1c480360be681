// Where the user says that jumps and calls through registers go.
import ./processor { Address }

// The instruction at `at` may go to any address from `first` to `last`.
pub data TargetRange { at: Address, first: Address, last: Address } where first <= last
