# shuffle
This Stet package rearranges arguments that are already in registers and stack slots into another function's layout, as a tail call or a callback adapter has to. You say where each argument is and where it should be. It returns a short list of instructions for a simulated machine, along with the scratch space that they need.

## Planning a call
Add the package to your program with `stet add DIR local/shuffle`, where DIR is this folder. Then describe the machine, list the moves and call `plan`.

```stet
import local/shuffle
import local/shuffle/machine { Machine, register, stack }
import local/shuffle/request { Request, constant, move }

fn main() {
  machine = Machine.new([8, 8, 8, 8, 16])  // The width of each register, in bytes.
  plan = shuffle.plan(machine, Request {
    moves: [
      move(register(0), register(1), 8),  // From, to, and how many bytes.
      move(register(1), register(0), 8),
      move(stack(0), stack(0), 4),
      move(stack(4), stack(4), 4),
      constant(7, stack(8), 8),
    ],
    protected: [3],
    old_stack: 8,  // The size of each argument area, in bytes.
    new_stack: 16,
    spare_stack: 64,
  })

  for instruction in plan.instructions { Console.print("{instruction}") }
  Console.print("scratch registers: {plan.scratch.registers}")
}
```
```text
sp -= 8
load.8 [sp+8] -> r2
store.8 r2 -> [sp+0]
move.8 r1 -> r2
move.8 r0 -> r1
move.8 r2 -> r0
set.8 0x7 -> [sp+8]
scratch registers: [2]
```

The program in demo/main.stet also runs its plan on the package's simulator. Try it with `stet run demo/main.stet`.

## How much scratch space to offer
**Set `spare_stack` to four times the widest register, and leave one register usable.** That's enough for any request. A register is usable if it isn't protected, holds no argument that's already in place, and is as wide as every widening. The spare stack is just below both argument areas, and there's none unless you offer it.

A request that widens nothing on a byte-addressed machine needs less. Two spare bytes and a usable register are enough. So is one register of two bytes or more that's neither protected nor named by a move.

If the machine has a stack alignment, round any amount of stack on this page up to a multiple of it. A plan pads its scratch stack in the same way, and `scratch.stack_bytes` includes the padding.

Many requests get a plan with less than enough. But a refusal then only means that the planner found no way, and **either answer can be much slower**, since the request may be tried with up to 30 offers of stack for each of 65 sets of registers. One refusal of a 1 MiB request took 16 s, where a single try took 0.5 s.

## The request
- **List everything that has to survive,** even if it stays where it is, such as a return address or a register with the address to jump to. Any register that isn't `protected` may be overwritten, as may the bytes of a destination register that no move names.
- The moves take effect at once, so their order doesn't matter. They may have any width and overlap in any way. `register(2, offset: 4)` is a part of a register, and an argument that's spread over several places takes a move for each.
- `widen(from, to, 4, 8, :signed)` widens an integer of 1, 2 or 4 bytes to a larger 2, 4 or 8, and may be `:unsigned` instead. A widening is never in place, even if it starts at its own source.
- A source on the stack is measured from the old stack pointer, and a destination from the new one. Both areas end where the caller's own bytes start. Those may be sources, so an adapter that builds a new area and leaves the old one alone sets `old_stack` to 0.

`plan` fails with a `Refusal` if there's not enough scratch space, or if the request has one of these faults:
- It names register bytes that don't exist, or a stack offset over 2^56.
- A constant doesn't fit its move, or a widening has other widths than those above.
- A move contradicts another, or would change a protected register or the caller's stack.
- On a whole-register machine, a move goes into a register that holds an argument in place.
- The two areas differ in size by other than a multiple of the stack alignment. Neither size has to be a multiple by itself.
- The moves that aren't in place add up to more than `max_moved_bytes`, which is 8 MiB unless you set it.

## The machine
A machine has up to 64 registers, each a power of two from 1 to 64 bytes wide. It can move, load, store, set a constant, widen into a register and adjust the stack pointer (see machine.stet). It has no swap, and no copy from stack to stack. There are two kinds:
- `Machine.new(widths)` is byte-addressed. An instruction can name any bytes of a register, and changes only those.
- `Machine.new(widths, :whole_register)` is like a real processor. An instruction names a register only at its first byte, and a write destroys the rest of it. A request may still name any bytes, and such pieces may go through the spare stack.

Either kind can take a `stack_alignment`, such as 16 for 64-bit Arm. It's a power of two from 1 to 64, and is 1 unless you give it. The old stack pointer is taken to be aligned. **Loads and stores aren't aligned,** so a code generator for a real machine has to allow for that.

## What to expect of a plan
In an *ordinary call*, each argument is 1, 2, 4 or 8 bytes, and has the start of a register or of an aligned 8-byte slot to itself. On a whole-register machine with two free 8-byte registers, such a call uses no spare stack. If no register is wider, it takes at most one instruction for each argument that moves, one more for each that reaches the stack from the stack or widened, and one more for each cycle, besides adjusting the stack pointer.

Short plans and little scratch space are aims, and only the limits on this page and in NOTES.md are promises. In particular:
- **Stack that you offer may be used, even if a plan could do without it.**
- **A free register may make a plan longer, even a wide one.** On a byte-addressed machine, swapping two 64-byte registers takes 5 instructions through the spare stack, and 192 if a 1-byte register is free. Protect such registers to avoid that.
- A crowded area whose pieces have odd sizes may be moved a byte at a time, however much room there is. That can start at a few hundred bytes.

## Time and memory
Both grow with the number of bytes that have to move, and not with the size of the stack. A typical call takes a microsecond or two to plan, and shuffling a million words takes a second or two (bench/main.stet). Whole registers take up to twice as long. If their plan takes stack, that typically doubles again, and the worst that was measured is six times.

**At the default `max_moved_bytes`, planning can take 4 GB on a byte-addressed machine, and 14 GB on a whole-register one.** To set that limit, allow 480 bytes of memory for each byte that moves, or 1,700 for whole registers. Moves that are in place or have no bytes take about 150 bytes each on top.

These peaks were measured with 8 MiB to move, and the planner doesn't enforce them. The first row is the worst that the search in slow/memory.py found.

| Request | Registers | Byte-addressed | Whole-register |
|-|-|-:|-:|
| Every byte trades places with its neighbor | One of 64 bytes that also gets an argument, and for whole registers a free one of 2 | 3,900 MB | 13,400 MB |
| Two blocks of odd sizes trade places | One of 64 bytes | 720 MB | 4,500 MB |
| | One of 1 byte | 1,830 MB | 1,900 MB |
| | 16 of 8 bytes | 760 MB | 1,460 MB |
| Two equal blocks trade places | 16 of 8 bytes | 240 MB | 250 MB |

## What's proved and what's tested
The claims are on `plan`, in shuffle.stet, and effect.stet defines their words. These are **proved** of whatever plan or refusal you get, for every machine, request and value:
- Every destination ends up with its source's original value or its constant, and a widened argument is the same number.
- A plan never writes a protected register, the caller's stack or an argument that's in place. On a whole-register machine, it writes none of a register that holds one.
- It writes only destinations, the other bytes of their registers, and the scratch space that it reports. It does write each register that it reports.
- It takes no more stack than was offered. If it widens or is for whole registers, it takes no more than four times the widest register.
- On a byte-addressed machine, it takes four registers at most if all that has to move is copied from stack to stack.
- The stack pointer stays aligned, goes just low enough to cover both areas and the reported stack, and ends at the new area. It only falls in the first instruction and rises in the last.
- Each instruction is one that the machine has, and names only register bytes that it can.
- A request that has a fault is refused, and is never blamed for one that it doesn't have. One that has no fault and enough scratch space is never refused.
- A run of the simulator that has no fault does what effect.stet says. An adjustment that would misalign the stack is a fault, and changes nothing.

The order of the planner's steps is **checked on every call**, and the proofs rest on those checks. For instance, it panics rather than read a source that it has overwritten, or write where it may not. So a slip there would be a panic, and never a wrong plan.

These are **only tested**, mostly on random requests whose plans are checked against a separate model:
- `plan` always finishes and never panics, and its plans run on the simulator with no fault.
- Of the caller's own bytes, a plan reads only sources. On a byte-addressed machine, the only stack that it reads is sources and bytes that it has written itself.
- Plans are short and combine adjacent copies, an ordinary call keeps to its limits, and the order of the moves doesn't change a plan.
- A plan uses all the stack that it reports, apart from the least padding that will do, which it doesn't touch. With plenty of spare stack, an alignment changes nothing else.
- On a byte-addressed machine, a plan that widens nothing takes no more stack than twice the widest register. Copies within the stack take none there if two registers are free.
- Offering more stack never loses a plan. Freeing a register can, with less than enough scratch space, but not in the cases that rule 10 in NOTES.md gives.
- The simulator starts out as its machine says, and its other faults come just when they should. `move`, `constant` and `widen` build what you ask for, and instructions print as what they do.
