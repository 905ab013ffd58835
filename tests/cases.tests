// Draws random machines and requests for the other tests. The checksums in answers.tests depend on
// just what's drawn here.

import random { Rng }
import ../machine {
  Alignment, Kind, Machine, Place, Register, Signedness, Width, can_widen, register, stack,
}
import ../request { Move, Request, constant, move, widen }
import ../shuffle { Plan }
import ../simulator { Simulator }
import ./helpers { checked }

pub data Case {
  widths: List<Width>,
  request: Request,
  kind: Kind = :byte_addressed,
  alignment: Alignment = 1,
}

pub fn Case.machine(self) -> Machine { Machine.new(@widths, @kind, @alignment) }

// Gets a checked plan, and then tests it by running it on random bytes.
pub fn Case.simulated(self, edit rng: Rng) -> Plan {
  machine = @machine()
  made = checked(machine, @request)

  used = max(@request.old_stack, @request.new_stack) + 8
  room = @request.new_stack + made.scratch.stack_bytes
  var before = Simulator.new(machine, used, room)
  before.write(stack(0), rng.bytes(used))
  for number, width in @widths { before.write(register(number), rng.bytes(width)) }
  var after = copy before
  after.run(made.instructions)
  for wanted in @request.moves {
    if wanted.from is :place(from) {
      expect after.read(wanted.to, wanted.width) == before.read(from, wanted.width)
    } else if wanted.from is :widened(from) {
      expect number_in(after.read(wanted.to, wanted.width), from.signedness)
        == number_in(before.read(from.place, from.width), from.signedness)
    }
  }

  made
}

fn number_in(bytes: [u8], signedness: Signedness) -> i128 {
  var number: i128 = 0, range: i128 = 1
  for byte in bytes {
    number += range * byte
    range *= 256
  }

  if signedness == :signed and 2 * number >= range { number - range } else { number }
}

pub fn pick<T: Copy>(edit rng: Rng, choices: [T]) -> T {
  rng.choice(choices) else panic("no choices")
}

// A number of bytes in a row, in one register or on the stack.
pub data Gap { place: Place, size: Size }

fn Gap.skip(self, count: Size) -> Gap {
  place = match @place {
    :register(lane) => register(lane.register, lane.offset + count)
    :stack(offset) => stack(offset + count)
  }

  Gap { place, size: @size - count }
}

// Cuts the registers and an area of the stack at random, and shuffles the parts.
pub fn parts(edit rng: Rng, widths: [Width], stack_size: Size, grain: Int) -> List<Gap> {
  var uncut = List.filled_by(widths.size, n => Gap { place: register(n), size: widths[n] })
  uncut.push(Gap { place: stack(0), size: stack_size })
  longest = pick(edit rng, [2, 8, 40, 200])
  var gaps = List<Gap>()
  for space in uncut {
    var rest = space
    while rest.size > 0 {
      size = min(rest.size, (1 + rng.below(longest)).round_up(grain))
      gaps.push(Gap { place: rest.place, size })
      rest = rest.skip(size)
    }
  }

  rng.shuffle(edit gaps)
  gaps
}

// Starts from a permutation of all the bytes, which is nothing but cycles, and spoils some moves.
pub fn random_case(edit rng: Rng) -> Case {
  choices: List<Width> = pick(edit rng, [[8], [8, 8, 16], [1, 2, 4], [1, 2, 4, 8, 16, 32, 64]])
  var widths = List<Width>()
  for _ in 0..rng.below(6) { widths.push(pick(edit rng, choices)) }
  grain = pick(edit rng, [1, 4, 8])
  old_stack = rng.below(pick(edit rng, [1, 20, 60, 200])).round_up(grain)
  new_stack = if rng.chance(0.5) { old_stack } else { rng.below(80).round_up(grain) }
  all_sources =
    parts(edit rng, widths, max(old_stack, new_stack) + pick(edit rng, [0, 0, 8]), grain)
  var sources = copy all_sources, destinations = parts(edit rng, widths, new_stack, grain)
  odds = pick(edit rng, [1000, 20, 6])
  var moves = List<Move>()
  while destinations.pop() is some(to) and sources.pop() is some(from) {
    width = min(from.size, to.size)
    if from.size > width { sources.push(from.skip(width)) }
    if to.size > width { destinations.push(to.skip(width)) }
    other = pick(edit rng, all_sources)
    match rng.below(odds) {
      0 => {}
      1 => moves.push(constant(rng.next() >> max(0, 64 - 8 * width), to.place, width))
      2 => moves.push(move(other.place, to.place, min(width, other.size)))
      3 => moves.push(move(to.place, to.place, width))
      else => moves.push(move(from.place, to.place, width))
    }
  }

  // These may be read, but not written.
  var protected = List<Register>()
  for number in 0..widths.size {
    if rng.below(8) == 0 {
      protected.push(number)
      moves.retain(kept => not (kept.to is :register(lane) and lane.register == number))
    }
  }

  Case { widths, request: Request { moves, protected, old_stack, new_stack } }
}

pub fn Case.registers_in_place(self) -> Set<Register> {
  var registers = Set<Register>()
  for wanted in @request.moves {
    if wanted.from == :place(wanted.to) and wanted.to is :register(lane) {
      registers.add(lane.register)
    }
  }

  registers
}

// Moves a case to a whole-register machine, and drops the moves that are refused there.
pub fn Case.make_whole(edit self) {
  @kind = :whole_register
  in_place = @registers_in_place()
  @request.moves.retain(kept => {
    kept.from == :place(kept.to) or not (kept.to is :register(lane) and in_place.has(lane.register))
  })
}

// Has some copies widen the start of their source instead, and some that are in place widen theirs
// while a part of it stays in place.
pub fn Case.add_widenings(edit self, edit rng: Rng) {
  odds = pick(edit rng, [0.2, 0.9])
  var extra = List<Move>()
  for edit wanted in @request.moves {
    :place(from) = wanted.from else continue
    narrow = pick(edit rng, [1, 2, 4])
    wide = min(pick(edit rng, [2, 4, 8]), wanted.width)
    if not can_widen(narrow, wide) or not rng.chance(odds) { continue }
    signedness = pick(edit rng, Signedness.all)
    if rng.chance(0.2) { extra.push(move(from, wanted.to, narrow)) }
    if rng.chance(0.1) {
      extra.push(widen(from, wanted.to, narrow, 2 * narrow, signedness))
    }

    if wanted.width > wide {
      rest = Gap { place: wanted.to, size: wanted.width }.skip(wide)
      extra.push(
        move(Gap { place: from, size: wanted.width }.skip(wide).place, rest.place, rest.size)
      )
    }

    wanted = widen(from, wanted.to, narrow, wide, signedness)
  }

  @request.moves.append(extra)
}

// A case for either kind of machine, which may widen and may have registers to spare.
pub fn varied_case(edit rng: Rng) -> Case {
  var case = random_case(edit rng)
  if rng.chance(0.5) { case.add_widenings(edit rng) }
  if rng.chance(0.5) { case.make_whole() }
  for _ in 0..pick(edit rng, [0, 0, 1, 3]) { case.widths.push(1 << rng.below(7)) }
  case
}

// Gives a case's machine an alignment, and grows one of its areas to suit.
pub fn Case.align(edit self, edit rng: Rng) {
  @alignment = 1 << rng.below(7)
  if rng.chance(0.5) {
    @request.old_stack += (@request.new_stack - @request.old_stack).floor_mod(@alignment)
  } else {
    @request.new_stack += (@request.old_stack - @request.new_stack).floor_mod(@alignment)
  }
}

// Whole registers, and a stack area that's cut into slots of up to 16 bytes.
fn homes(edit rng: Rng, widths: [Width], stack_size: Size) -> List<Gap> {
  var gaps = List.filled_by(widths.size, n => Gap { place: register(n), size: widths[n] })
  var end = 0
  while end < stack_size {
    size = min(stack_size - end, 1 << rng.below(5))
    gaps.push(Gap { place: stack(end), size })
    end += size
  }

  gaps
}

// A few moves among a few registers. Unlike a crowded case, it can often do with little stack.
fn small_case(edit rng: Rng) -> Case {
  var widths = List<Width>(), moves = List<Move>()
  for _ in 0..rng.between(1, 5) { widths.push(pick(edit rng, [1, 2, 4, 8, 8, 16])) }
  size = 4 * rng.below(8)
  sources = homes(edit rng, widths, size)
  for to in homes(edit rng, widths, size) {
    if rng.chance(if to.place is :stack(_) { 0.1 } else { 0.4 }) { continue }
    fitting = sources.filter(from => from.size >= to.size and from.place != to.place)
    if rng.choice(fitting) is some(from) { moves.push(move(from.place, to.place, to.size)) }
  }

  for _ in 0..rng.below(3) { widths.push(1 << rng.below(5)) }
  request = Request { moves, protected: [], old_stack: size, new_stack: size }
  Case { widths, request, kind: if rng.chance(0.8) { :whole_register } else { :byte_addressed } }
}

// A case that usually offers less stack than is called enough.
pub fn scarce_case(edit rng: Rng) -> Case {
  var case = if rng.chance(0.8) { small_case(edit rng) } else { varied_case(edit rng) }
  if rng.chance(0.3) { case.align(edit rng) }
  widest = case.widths.max() else 0
  case.request.spare_stack = rng.below(pick(edit rng, [4, 2 * widest + 1, 5 * widest + 1]))
  case
}
