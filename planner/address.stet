// Gives every byte of the machine one number, which stays the same when the stack pointer moves.

import ../effect { Cell, Value, sign_byte }
import ../machine { Lane, Machine, Place, Register, Signedness, max_registers, max_width }

pub type Address = Int

// Registers are spaced out, so that the end of one is never adjacent to the start of the next.
const register_stride = 2 * max_width
const registers_end = max_registers * register_stride

// The address of the lower of the old and new stack pointers. Scratch space is just below it.
pub const floor = 2 * registers_end

// A request can't name an address this high, since its offsets and widths are Sizes.
pub const address_limit = 1 << 60

// `stack_pointer` is the address that a place on the stack is measured from.
pub fn address_of(place: Place, stack_pointer: Address) -> Address {
  match place {
    :register(lane) => start_of(lane.register) + lane.offset
    :stack(offset) => stack_pointer + offset
  }
}

pub fn start_of(register: Register) -> Address { register * register_stride }

pub fn is_register(address: Address) -> Bool { address < registers_end }

pub fn register_at(address: Address) -> Register { address / register_stride }

// Whether an address is in a register, and isn't its first byte.
pub fn is_inside_register(address: Address) -> Bool {
  is_register(address) and address % register_stride != 0
}

pub fn same_register(a: Address, b: Address) -> Bool {
  is_register(a) and is_register(b) and register_at(a) == register_at(b)
}

pub fn lane_at(address: Address) -> Lane {
  Lane { register: register_at(address), offset: address % register_stride }
}

// What a byte holds, for proofs. These are effect.stet's values, with addresses for its cells.
// A job's goal for a byte that it leaves alone is `unmoved`.
pub spec type Content = original(Int) | sign(Int) | constant(Int) | lost | unmoved

pub spec fn content_above(top: Content, signedness: Signedness) -> Content {
  if signedness == :unsigned { return :constant(0) }
  match top {
    :original(at) | :sign(at) => :sign(at)
    :constant(byte) => :constant(sign_byte(byte))
    :lost | :unmoved => :lost
  }
}

// These are `address_of`, `is_register` and `register_at`, for a proof's unlimited numbers.
pub spec fn location(place: Place, stack_pointer: Int) -> Int {
  match place {
    :register(lane) => lane.register * register_stride + lane.offset
    :stack(offset) => stack_pointer + offset
  }
}

pub spec fn in_register(address: Int) -> Bool { address < registers_end }

pub spec fn number_at(address: Int) -> Int { address / register_stride }

pub spec fn offset_at(address: Int) -> Int { address % register_stride }

// Whether a place can be got back from its address.
pub spec fn is_named_once(place: Place, stack_pointer: Int) -> Bool {
  match place {
    :register(lane) => lane.offset < register_stride
    :stack(offset) => not in_register(stack_pointer + offset)
  }
}

pub spec fn is_real(machine: Machine, address: Int) -> Bool {
  if in_register(address) {
    0 <= address
      and number_at(address) < machine.widths.size
      and address % register_stride < machine.widths[number_at(address)]
  } else {
    address < address_limit
  }
}

// There's a gap after each register, so real bytes that start in one all stay in it.
pub proof fn bytes_are_together(machine: Machine, start: Int, end: Int) {
  require start < end, every at in start..end { is_real(machine, at) }
  claim if in_register(start) {
    in_register(end - 1) and number_at(end - 1) == number_at(start)
  }

  gap = (number_at(start) + 1) * register_stride - 1
  prove is_real(machine, start)
    and if in_register(start) { start <= gap and not is_real(machine, gap) }
}

// These three translate between addresses and cells, given the old stack pointer's address.
pub spec fn cell_at(address: Int, base: Int) -> Cell {
  if in_register(address) {
    :register(number_at(address), address % register_stride)
  } else {
    :stack(address - base)
  }
}

pub spec fn address_of_cell(cell: Cell, base: Int) -> Int {
  match cell {
    :register(number, offset) => number * register_stride + offset
    :stack(offset) => base + offset
  }
}

pub spec fn value_of(content: Content, base: Int) -> Value {
  match content {
    :original(at) if in_register(at) or at >= base => :original(cell_at(at, base))
    :sign(at) if in_register(at) or at >= base => :sign(cell_at(at, base))
    :constant(byte) => :constant(byte)
    :original(_) | :sign(_) | :lost | :unmoved => :lost
  }
}
