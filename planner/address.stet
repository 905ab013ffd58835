// Gives every byte of the machine one number, which stays the same when the stack pointer moves.

import ../machine { Lane, Place, Register, max_registers, max_width }

pub type Address = Int

// Registers are spaced out, so that the end of one is never adjacent to the start of the next.
const register_stride = 2 * max_width
const registers_end = max_registers * register_stride

// The address of the lower of the old and new stack pointers. Scratch space is just below it.
pub const floor = 2 * registers_end

// `stack_pointer` is the address that a place on the stack is measured from.
pub fn address_of(place: Place, stack_pointer: Address) -> Address {
  match place {
    :register(lane) => start_of(lane.register) + lane.offset
    :stack(offset) => stack_pointer + offset
  }
}

pub fn start_of(register: Register) -> Address { register * register_stride }

pub fn is_register(address: Address) -> Bool { address < registers_end }

pub fn register_at(address: Address) -> Register { address / register_stride }

pub fn same_register(a: Address, b: Address) -> Bool {
  is_register(a) and is_register(b) and register_at(a) == register_at(b)
}

pub fn lane_at(address: Address) -> Lane {
  Lane { register: register_at(address), offset: address % register_stride }
}
