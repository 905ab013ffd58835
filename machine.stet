// The machine that plans are written for.
//
// It has registers of any mix of widths, and a stack that grows toward lower addresses. Both are
// little-endian. The stack is addressed by the byte, and only its pointer has to be aligned. How a
// register is addressed depends on the machine's Kind. As on most real machines, a value can only
// get from one stack slot to another by way of a register.

pub module

pub const max_registers = 64
pub const max_width = 64

// The most bytes of a constant that one instruction can hold.
pub const max_immediate = 8

// A register's position in its machine.
pub type Register = Int where 0 <= it < max_registers

// The size in bytes of a register, or of what one instruction moves.
pub type Width = Int where 1 <= it <= max_width and it.is_power_of_two()

// The stack pointer can only change by a multiple of this many bytes.
pub type Alignment = Int where 1 <= it <= 64 and it.is_power_of_two()

// A place in a register. The offset counts bytes from the least significant one.
pub data Lane { register: Register, offset: Size = 0 }

// Counts bytes up from the stack pointer. A move's offset has to be a Size, and an instruction's
// can be three Sizes more: the move's width, the growth of the stack and the scratch bytes.
pub type Offset = Int where 0 <= it <= 4 * Size.largest()

// Where a value starts.
pub type Place = register(Lane) | stack(Offset)

// On a byte-addressed machine, an instruction can name any bytes of a register, and leaves the rest
// alone. On a whole-register machine it names a register only at its first byte, and a write
// destroys the rest of that register.
pub type Kind = byte_addressed | whole_register

// The bytes that widen an integer are zeros, or 0xff if it's signed and its top bit is set.
pub type Signedness = signed | unsigned

pub fn can_widen(narrow: Size, wide: Size) -> Bool {
  narrow is 1 | 2 | 4 and wide is 2 | 4 | 8 and narrow < wide
}

// An instruction reads all of its bytes before it writes any.
pub type Instruction =
  | move(from: Lane, to: Lane, width: Width)
  | load(from: Offset, to: Lane, width: Width)
  | store(from: Lane, to: Offset, width: Width)
  | set(value: u64, to: Place, width: Width)
  | widen(from: Place, to: Lane, from_width: u8, width: u8, signedness: Signedness)
  | adjust_stack(bytes: Int)  // Adds to the stack pointer, so a negative number makes room.

pub type Machine {
  pub readonly widths: List<Width>,
  pub readonly kind: Kind,
  pub readonly stack_alignment: Alignment,

  // For each n, a bit for each register of at least 2^n bytes.
  internal readonly at_least: [u64; 7],
} where widths.size <= max_registers
  claim every n in 0..7 { is_at_least(@at_least[n], @widths, 1 << n) }

// Whether a set has a bit for just those registers that have `width` bytes or more.
internal spec fn is_at_least(set: u64, widths: [Width], width: Int) -> Bool {
  every number in 0..max_registers {
    has_bit(set, number) == (number < widths.size and widths[number] >= width)
  }
}

// Describes a machine by the width of each of its registers.
pub fn Machine.new(
  widths: [Width],
  kind: Kind = :byte_addressed,
  stack_alignment: Alignment = 1,
) -> Machine {
  require widths.size <= max_registers
  claim result.widths == widths and result.kind == kind
  claim result.stack_alignment == stack_alignment

  var at_least = [u64(0); 7]
  for number, width in widths {
    invariant every n in 0..7 { is_at_least(at_least[n], widths[..number], 1 << n) }

    for n in 0..width.trailing_zeros() + 1 {
      invariant every m in 0..7 {
        is_at_least(at_least[m], widths[..number + Int(m < n)], 1 << m)
      }

      at_least[n] |= u64(1) << number
    }
  }

  Machine { widths: copy widths, kind, stack_alignment, at_least }
}

// Whether the machine has a register with all of these bytes.
pub fn Machine.has(self, lane: Lane, width: Size) -> Bool {
  lane.register < @widths.size and lane.offset + width <= @widths[lane.register]
}

// The width of its widest register, or 0 if it has none.
pub fn Machine.widest(self) -> Int {
  claim 0 <= result <= max_width and every width in @widths { width <= result }
  claim result == 0 or any width in @widths { width == result }

  @widths.max() else 0
}

// Whether an instruction can name a place on this kind of machine.
pub fn Kind.can_name(self, place: Place) -> Bool {
  self == :byte_addressed or not (place is :register(lane) and lane.offset != 0)
}

pub fn register(number: Register, offset: Size = 0) -> Place {
  :register(Lane { register: number, offset })
}

pub fn stack(offset: Offset) -> Place { :stack(offset) }

Lane is Shown {
  fn text(self) -> Text {
    if @offset == 0 { "r{@register}" } else { "r{@register}+{@offset}" }
  }
}

Place is Shown {
  fn text(self) -> Text {
    match self {
      :register(lane) => "{lane}"
      :stack(offset) => "[sp+{offset}]"
    }
  }
}

Instruction is Shown {
  fn text(self) -> Text {
    match self {
      :move(from, to, width) => "move.{width} {from} -> {to}"
      :load(from, to, width) => "load.{width} {stack(from)} -> {to}"
      :store(from, to, width) => "store.{width} {from} -> {stack(to)}"
      :set(value, to, width) => "set.{width} 0x{value.hex(1)} -> {to}"
      :widen(from, to, from_width, width, signedness) => {
        name = if signedness == :signed { "sext" } else { "zext" }
        "{name}.{from_width}.{width} {from} -> {to}"
      }
      :adjust_stack(bytes) => if bytes < 0 { "sp -= {-i128(bytes)}" } else { "sp += {bytes}" }
    }
  }
}
