// What a caller asks for, and why it may be refused.

pub module

import ./machine { Place, Register, Signedness }

// A constant is stored with its least significant byte first. It has to fit its move's width, and
// is followed by zeros if that's more than eight bytes. A narrow integer is widened to its move's
// width, and is never in place, even if it starts where it's going.
pub type Source = place(Place) | constant(u64) | widened(Narrow)

pub data Narrow { place: Place, width: Size, signedness: Signedness }

// An argument, or one piece of an argument that's spread over several places. A source on the stack
// is measured from the old stack pointer, and a destination from the new one.
pub data Move { from: Source, to: Place, width: Size }

// The old and new argument areas end at the same address, and the caller's own bytes start there.
// Those can be a source, but are never written.
//
//                   old stack pointer
//                   v
//                   |    old_stack    | the caller's own bytes
//   | spare_stack |     new_stack     |
//                 ^
//                 new stack pointer
pub data Request {
  // They all take effect at once, so their order doesn't matter. To keep a value where it is, list
  // it with the same place as its source and its destination.
  moves: List<Move>,

  // These are never written. Any other register may be used as scratch space, even a source or a
  // destination, unless it holds an argument in place.
  protected: List<Register>,

  // These have to differ by a multiple of the machine's stack alignment.
  old_stack: Size = 0,
  new_stack: Size = 0,

  // How many bytes below both areas may be used as scratch space. The padding that keeps the stack
  // pointer aligned has to fit in these too.
  spare_stack: Size = 0,

  // Limits the total width of the moves that aren't in place, since planning takes time and memory
  // for each of their bytes. The default is the size of a typical thread's whole stack.
  max_moved_bytes: Size = 8 << 20,
}

// A `move` is a position in the request's list of moves.
pub type Refusal =
  | unknown_protected(register: Register)
  | outside_register(move: Size)
  | outside_stack(move: Size)
  | constant_too_wide(move: Size)
  | bad_widening(move: Size)
  | writes_protected(move: Size)
  | writes_callers_stack(move: Size)
  | destroys_argument(move: Size)  // Only on a whole-register machine.
  | conflict(move: Size, other_move: Size)
  | too_large
  | not_enough_scratch
  | misaligned_areas

Refusal is Shown {
  fn text(self) -> Text {
    match self {
      :unknown_protected(register) => "r{register} is protected, but the machine doesn't have it"
      :outside_register(move) => "move {move} names register bytes that the machine doesn't have"
      :outside_stack(move) => "move {move} has an offset that's larger than any stack"
      :constant_too_wide(move) => "the constant of move {move} doesn't fit its width"
      :bad_widening(move) => "move {move} doesn't widen 1, 2 or 4 bytes to a larger 2, 4 or 8"
      :writes_protected(move) => "move {move} would write a protected register"
      :writes_callers_stack(move) => "move {move} would write past the new argument area"
      :destroys_argument(move) =>
        "move {move} would write a register that holds an argument in place"
      :conflict(move, other) => "moves {move} and {other} put different values in the same place"
      :too_large => "the moves add up to more bytes than `max_moved_bytes` allows"
      :not_enough_scratch =>
        "the plan needs more scratch space, such as more spare stack or another free register"
      :misaligned_areas =>
        "the argument areas differ in size by other than a multiple of the stack alignment"
    }
  }
}

pub fn move(from: Place, to: Place, width: Size) -> Move { Move { from: :place(from), to, width } }

pub fn constant(value: u64, to: Place, width: Size) -> Move {
  Move { from: :constant(value), to, width }
}

// Widens an integer of 1, 2 or 4 bytes to a larger `width` of 2, 4 or 8.
pub fn widen(
  from: Place,
  to: Place,
  from_width: Size,
  width: Size,
  signedness: Signedness,
) -> Move {
  Move { from: :widened(Narrow { place: from, width: from_width, signedness }), to, width }
}

// Whether a move can be made without changing a protected register or the caller's own stack.
pub spec fn is_permitted(request: Request, move: Move) -> Bool {
  move.width == 0 or match move.to {
    :register(lane) => not request.protected.has(lane.register) or move.from == :place(move.to)
    :stack(to) => to + move.width <= request.new_stack
      or (move.from is :place(:stack(from)) and from - request.old_stack == to - request.new_stack)
  }
}
