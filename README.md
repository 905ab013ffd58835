# shuffle
Rearranges arguments that are already in registers and stack slots into another function's layout, as a tail call or a callback adapter has to. You say where each argument is and where it should be. It orders the moves, breaks their cycles, combines adjacent copies and widens narrow integers, and returns instructions for a simulated machine with the scratch space that they need.

Add it to a program with `stet add DIR local/shuffle`, where DIR is this folder.

```stet
import local/shuffle
import local/shuffle/machine { Machine, register, stack }
import local/shuffle/request { Request, constant, move }

fn main() {
  machine = Machine.new([8, 8, 8, 8, 16])  // The width of each register, in bytes.
  plan = shuffle.plan(machine, Request {
    moves: [
      move(register(0), register(1), 8),  // From, to, and how many bytes.
      move(register(1), register(0), 8),
      move(stack(0), stack(0), 4),
      move(stack(4), stack(4), 4),
      constant(7, stack(8), 8),
    ],
    protected: [3],
    old_stack: 8,
    new_stack: 16,
  })

  for instruction in plan.instructions { Console.print("{instruction}") }
  Console.print("scratch registers: {plan.scratch.registers}")
}
```
```text
sp -= 8
load.8 [sp+8] -> r2
store.8 r2 -> [sp+0]
move.8 r1 -> r2
move.8 r0 -> r1
move.8 r2 -> r0
set.8 0x7 -> [sp+8]
scratch registers: [2]
```

demo/main.stet also runs its plan on the simulator. Build it with `stet build demo/main.stet -o tmp/demo`, and run `tmp/demo`.

## The request
- **The moves take effect at once.** They may have any width and overlap in any way. `register(2, offset: 4)` is a part of a register, and an argument that's spread over several places takes a move for each.
- **`widen(from, to, 4, 8, :signed)`** widens an integer of 1, 2 or 4 bytes to a larger 2, 4 or 8, `:signed` or `:unsigned`, between any places. It's never an argument in place, even if it starts at its own source.
- **List everything that has to survive,** even if it stays where it is, such as a return address or a register with the address to jump to. Any register that isn't `protected` may be overwritten, as may the bytes of a destination register that no move names.
- **The old and new argument areas end at the same address,** where the caller's own bytes start. A source on the stack is measured from the old stack pointer, and a destination from the new one. A source may be in the caller's bytes, so an adapter that builds a new area and leaves the old one alone sets `old_stack` to 0.
- **`spare_stack`** offers bytes below both areas as scratch space. It's 0 unless you set it. Any padding for the stack alignment has to fit in it too.
- **`max_moved_bytes`** limits the total width of the moves that aren't in place, so that a wild width can't use up your memory. It's 8 MiB unless you set it. At that limit, planning can take up to **4 GB** on a byte-addressed machine, and **14 GB** on a whole-register one. See "Memory" below.

`plan` fails with a `Refusal` if a move names register bytes that don't exist or a stack offset over 2^56, would overwrite something protected, has a constant that doesn't fit, widens between other widths or contradicts another move, if the moves add up to more than `max_moved_bytes`, if the areas differ in size by other than a multiple of the stack alignment, or if there's not enough scratch space. On a whole-register machine, it also refuses a move into a register that holds an argument in place.

## The machine
It has up to 64 registers, each a power of two from 1 to 64 bytes wide. Its instructions are `move`, `load`, `store`, `set`, `widen` and `adjust_stack` (machine.stet). A `widen` goes from a register or the stack into a register, and prints as `sext.1.8 r0 -> r1` or `zext.4.8 [sp+8] -> r0`. Only the stack pointer is kept aligned, and not what's loaded or stored, so a code generator for a real machine has to allow for that.

There are two kinds:
- **`Machine.new(widths)`** is byte-addressed. An instruction can name any bytes of a register, and changes only those.
- **`Machine.new(widths, :whole_register)`** is like a real processor. An instruction names a register only at its first byte, and a write destroys the rest of it. The simulator leaves junk there, and faults on any other offset. A request may still name any bytes of a register, and such pieces may go through the spare stack. A load may take in bytes that no move names, but never the caller's own.

Either kind can have a stack alignment, as in **`Machine.new(widths, :whole_register, stack_alignment: 16)`** for 64-bit Arm. It's a power of two from 1 to 64, and 1 unless you give it. The old stack pointer is taken to be aligned, and a plan only changes it by a multiple of the alignment. The simulator faults on any other adjustment. The scratch stack is rounded up to the next multiple, and `scratch.stack_bytes` includes that padding, which isn't written. The two areas have to differ in size by a multiple, though neither size has to be one.

## Scratch space
On a byte-addressed machine, either of these is enough for any request that widens nothing, however large:
- One register of two bytes or more that's neither protected nor named by a move.
- Two bytes of `spare_stack`, and one register that's neither protected nor holding an argument that's in place.

For a request that widens, or is for a whole-register machine, this is enough, and no plan takes more stack:
- `spare_stack` of four times the widest register, and one register that's neither protected nor holding an argument that's in place, and is as wide as every widening.

With a stack alignment, round each amount of stack in this section up to a multiple of it. So with an alignment of 16, those two bytes become 16, and fewer than 16 are as good as none.

Many requests need less. With less, though, a refusal means that the planner found no way, and not that there is none.

Call a request *bare* once every register that no move names is protected. More scratch space doesn't lose you a plan:
- A request that gets a plan gets one with any larger `spare_stack`.
- A request gets a plan if it would get one bare. Freeing the registers that a bare request only reads is safe too, if it has six of those at most.
- On a whole-register machine, a plan that takes stack is never longer than the bare request's plan, unless it takes less stack than that one, before padding.

On a byte-addressed machine, a request that only copies from stack to stack takes four registers at most, whatever their widths. On a whole-register machine it may take more.

**Stack that you offer may be used, even if a plan could do without it.** With one 8-byte register, swapping two 8-byte slots takes no stack if none is offered, and 8 bytes if they are. Taking little scratch space is an aim, and only the limits given here are promises. For plain moves on a byte-addressed machine, a plan never takes more stack than twice the widest register.

**Within those limits, a free register may make a plan longer, even a wide one,** though more of the widest kind usually give shorter plans, up to about four. On a byte-addressed machine, swapping two 64-byte registers takes 5 instructions through the spare stack, and 192 if a 1-byte register is free. One shuffle of four small records takes 32 instructions with 8-byte registers, and 56 if 64-byte ones are free too. To avoid that, protect them.

In an *ordinary call*, each argument is 1, 2, 4 or 8 bytes, and has the start of a register or of an aligned 8-byte slot to itself. On a whole-register machine with two free 8-byte registers, such a call uses no spare stack. If no register is wider, it takes at most one instruction for each argument that moves, one more for each that reaches the stack from the stack or widened, and one more for each cycle, besides adjusting the stack pointer.

Plans aren't always the shortest possible. A crowded area whose pieces have odd sizes may be moved a byte at a time, however much room there is, and that can start at a few hundred bytes.

## Speed
These are from bench/main.stet, which plans for registers like those of x86-64. Some runs took over twice as long. Time and memory grow with the number of bytes that have to move, and not with the size of the stack.

| Request | Time to plan | Instructions |
|-|-:|-:|
| A constant before 8 words | 0.3 µs | 8 |
| 12 words shuffled | 0.7 µs | 14 |
| 8 records of up to 48 bytes shuffled, in 4-byte units | 1.9 µs | 42 |
| 1,000,000 words shuffled | 1.1 s | 2,000,000 |

On a whole-register machine, these take up to twice as long, since the plan is drafted by the byte and then rewritten. If that plan needs spare stack and some register is wider than 8 bytes, it's tried a second time, a word at a time. A request whose plan takes stack may also be planned bare, to compare the two. That typically doubles its time, and the most that was measured is six times.

**A request that offers less scratch space than is called enough can be much slower,** whether it gets a plan or a refusal. It may be tried with 30 different offers of stack, and each of those with 65 sets of registers if its moves read six or more that are free. One refusal of a 1 MiB request took 16 s, where a single try took 0.5 s. Offer enough to avoid that.

## Memory
These are the peaks of a program that only makes a request and its plan, with 8 MiB to move. The first row is the worst that a search of shapes and machines found, so **set `max_moved_bytes` by that: 480 bytes of memory for each byte that moves, or 1,700 for whole registers.**

| Request | Registers | Byte-addressed | Whole-register |
|-|-|-:|-:|
| Every byte trades places with its neighbor | One of 64 bytes that also gets an argument, and for whole registers a free one of 2 | 3,900 MB | 13,400 MB |
| Two blocks of odd sizes trade places | One of 64 bytes | 720 MB | 4,500 MB |
| | One of 1 byte | 1,830 MB | 1,900 MB |
| | 16 of 8 bytes | 760 MB | 1,460 MB |
| Two equal blocks trade places | 16 of 8 bytes | 240 MB | 250 MB |

The worst requests have a move for every byte, in short cycles, and so few registers that one has to be saved and restored around each copy. Moves that are in place or have no bytes don't count toward the limit, and take about 150 bytes each on top. slow/memory.py repeats the search and the measurements.

## What's proved and what's tested
The claims are on `plan`, in shuffle.stet. They use the words in effect.stet, which says what each instruction does to each byte. They're about the plan or refusal that you get. It's only tested that you always get one, with no panic and no endless loop.

**Proved of every plan that's returned,** for any machine of either kind, and any request and values:
- Every destination ends up with its source's original value, or its constant, and none is lost below the stack pointer on the way. On a whole-register machine, that's so whatever a write leaves in the rest of its register.
- A widened argument gets its source's original bytes, and then zeros or their sign. That makes it the same number (`widening_keeps_the_number`, in proofs/simulator.stet).
- No instruction writes a protected register, the caller's stack, or an argument that's in place. On a whole-register machine, none writes any of a register that holds one.
- It writes only destination bytes and scratch space. Scratch space is the stack bytes and registers that it reports, and any destination register that holds no argument in place. Each register that it reports is one that it writes.
- It takes no more stack than was offered, padding included. If it widens or is for whole registers, it takes no more than four times the widest register, rounded up to the alignment.
- On a byte-addressed machine, it reports four registers at most if all that has to move is copied from stack to stack.
- The stack pointer goes just low enough to cover both areas and the reported stack bytes, and ends at the start of the new area. It only falls in the first instruction and rises in the last.
- After every instruction, the stack pointer is a multiple of the alignment away from where it began. Each adjustment is a multiple too, and so are the reported stack bytes.
- Each instruction names only register bytes that the machine has, and only first bytes on a whole-register machine. Its constant fits, and it widens only between the widths above.

**Proved of refusals:**
- A request that's wrong in any of the ways listed under "The request" never gets a plan.
- The reason that a refusal gives is true of the request, unless it's `not_enough_scratch`. That one may be given although some plan would fit.
- With the scratch space that's called enough for it above, a request is never refused for lack of it.

**Proved of the simulator:**
- A run that has no fault leaves each byte as effect.stet says.
- An adjustment that isn't a multiple of the simulator's alignment has the fault `misaligned_stack`, and changes nothing. No other instruction has that fault.

**Checked on every call.** The order in which the planner makes the moves isn't proved. Instead it checks each step as it goes, and panics if a check fails. The proofs above rest on those checks. The main ones are that:
- A source hasn't been overwritten, or given out as scratch space, when it's read.
- A register isn't holding a value from a cycle when it gets its argument.
- No instruction writes a protected register, the caller's stack, or more of the stack than was offered.

So a slip in the order would be a panic, and never a wrong plan. Indexes and sums are guarded in the same way.

**Only tested:**
- That `plan` always finishes, and never panics. This is tried on random, crowded requests, whose plans are also checked against a separate model, even at the largest offsets.
- That a plan runs on the simulator with no fault.
- Which stack bytes a plan reads. On a byte-addressed machine, it reads only sources and bytes that it has written itself. On a whole-register machine it may read others, but of the caller's own bytes it reads only sources.
- That plans are short, and combine adjacent copies and constants. With two spare registers, no shuffle of five words takes more instructions than the textbook method. Where pieces don't line up, some swapped blocks and shuffled records have limits on their length (tests/lengths.tests).
- That an ordinary call uses no spare stack, and keeps to its number of instructions (tests/ordinary.tests).
- That plans take little scratch space, though not always the least: a plan may use spare stack that it could have done without. Apart from padding, it uses all the stack that it reports. Copies and constants on a byte-addressed machine take no more stack than twice the widest register, before padding. There, copies within the stack take no stack if two registers are free.
- That more scratch space doesn't lose a plan, and that a plan does as well as the bare request's, as "Scratch space" says (tests/scratch.tests).
- The figures for memory, which are measurements and not limits that the planner keeps to.
- That with plenty of spare stack, an alignment only pads a plan. The padding is the least that will do, and is neither read nor written. A plan that uses no scratch stack gets no padding.
- That a new simulator has its machine's registers, kind and alignment, and leaves junk in the rest of a whole register. That its other faults come just when they should, and change nothing.
- That `move`, `constant` and `widen` build the moves that you ask for, and that instructions print as what they do.
- That the order of the moves doesn't change the plan.
- That on a byte-addressed machine, a request that widens nothing gets the plan or refusal that it got before there was widening or another kind of machine. With an alignment of 1, any other request gets what it got before there were alignments. The exceptions are the wording of `not_enough_scratch`, and answers that broke those rules on more scratch space or the limit of four registers. Checksums of about 3,000 of each are kept in tests/tangles.tests.
