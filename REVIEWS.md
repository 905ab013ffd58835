# Reviews

## 2027-01-08, at 590c108
I found no wrong plan, no panic and no refusal that the rules forbid. The one bug is that large requests take more memory than README.md says.

### What I tried
- 15 million dense random requests, on both kinds of machine and with every alignment. They had shared sources, overlapping destinations, widenings, constants and registers of 1 to 64 bytes. A byte-by-byte checker of my own followed each plan's values, reads, writes and stack pointer. Each request was planned again with its moves shuffled, with less spare stack and with none.
- 4 million ordinary calls, with up to 21 registers, some protected. None took stack or went over its number of instructions.
- From a program that imports the package: the ticket's cases, machines of 0 and 64 registers, offsets and widths of 2^56, and wild instructions on the simulator.
- Requests of 8 MiB in nine shapes, for time and memory. The slowest took 12 s. Ten of those plans were also run on the simulator, and were right.

### Bugs
**1. A request within the default `max_moved_bytes` takes several times the memory that README.md gives.** Someone who sets that limit by those figures can run out. Each request below swaps two adjacent blocks on the stack. Both areas are 8 MiB, nothing is protected, the alignment is 16 and there are 256 spare bytes. Memory is the peak of a program that only makes the plan.

| Registers | Blocks, in bytes | Byte-addressed | Whole-register |
|-|-|-:|-:|
| 16 of 8 bytes | 4,194,304 and 4,194,304 | 222 MB | 231 MB |
| 16 of 8 bytes | 3,204,163 and 5,184,445 | **717 MB** | 1,385 MB |
| 16 of 8 bytes and 32 of 64 | 4,194,303 and 4,194,305 | 31 MB | **261 MB** |
| One of 64 bytes | 4,194,304 and 4,194,304 | 36 MB | **439 MB** |
| One of 64 bytes | 3,204,163 and 5,184,445 | 680 MB | **4,246 MB** |

The second row should be "about 230 MB", which README.md gives for swapping two blocks with 8-byte registers. In the last three, whole registers should take "up to three times as much", and they take 8, 12 and 6 times. The most that I saw with registers like x86-64's was 2.6 GB, for shuffled records of 1 to 48 bytes on a whole-register machine.

### For the owner to decide
Rule 13 in NOTES.md pins today's answers at an alignment of 1, so changing any of the first four means loosening it.

1. **Should freeing a register, or offering more stack, ever turn a plan into a refusal?** NOTES.md allows it with less than "enough" scratch space, but the refusal then advises the very thing that caused it.
   - On `Machine.new([16, 16, 8], :whole_register, stack_alignment: 16)`, swap all of r0 and r1 with 16 spare bytes. With r2 protected it takes 5 instructions. With r2 free it's refused, and asks for "more spare stack or another free register".
   - On `Machine.new([8], :whole_register)` with both areas 20 bytes, move 12 bytes from offset 0 to 8, and 4 from r0 to offset 0. It gets a plan with 4 spare bytes or 16, and is refused with 8 or 12.
2. **Should a narrow free register be used where that costs both length and stack?** README.md warns only of the length. With 32 spare bytes and r2 free, the swap above takes 19 instructions, r2 and 32 bytes, against 5 instructions and 16 bytes without r2. README.md's swap of 64-byte registers takes 639 instructions and 128 bytes on a whole-register machine, not 192 and none.
3. **Should a plan take spare stack that it can do without?** NOTES.md says "Little scratch space comes before a short plan", and the ticket says "A plan that needs no scratch stack still takes none". On `Machine.new([8])`, swapping two 8-byte slots takes 8 instructions and no stack if none is offered. Offered 64 bytes, it takes 8 bytes (16 with an alignment of 16), and is still 8 instructions with its two adjustments. The code and a test show that it's deliberate.
4. **Are plans for odd sizes short enough?** README.md names this gap, and two blocks are enough to meet it. With registers like those of 64-bit Arm (whole, 31 of 8 bytes and 32 of 16, all free) and 4,096 spare bytes, swapping blocks of 391 and 633 bytes takes 1,386 instructions. Blocks of 392 and 632 take 256.
5. **Should the padding have to fit in `spare_stack`?** This is NOTES.md's open question. The ticket's swap is refused with 15 spare bytes. I'd keep that, since it's the safe answer.

## 2027-01-08, at 07e0ab3
I looked where the review above didn't, and found no wrong plan and no panic. The one new bug is small: a plan can overwrite more registers than README.md says. The code hasn't changed since that review, so its bug and its questions still stand.

### What I tried
All of it was from programs that import the package.
- Rules 11 and 13, against the old code itself. 300,000 plain requests got the same plan or refusal as at cb74075, and 300,000 of every kind got the same as at 3a9d0da. Some of each had faults.
- 2 million large, loose requests, with up to 64 registers, 3,000 bytes of stack and many moves from one source. I ran each plan on the simulator, checked its values, its stack reads, its padding and README.md's limits on scratch space, and planned it again with the moves shuffled.
- Every set of three copies, zeros or widenings of up to 4 bytes, on three tiny machines of each kind, with 0, 2 and 16 spare bytes. That's 34 million sets, whose plans had the same checks.
- 6 million ordinary calls, with up to 63 registers of mixed widths, shared sources and areas that end in part of a slot. None took stack or went over its number of instructions.
- Nine shapes that might be quadratic, such as one source for every slot or one move repeated, at 50,000 and 200,000 moves. None was, and the slowest took 1 s.
- README.md's example, the demo, and `stet prove deps` from an importing program, which all work. The benchmark's lengths match README.md. Its times here were up to five times README.md's, but the first version is nearly as slow here.

### Bugs
**1. Copies within the stack can take more than four registers.** README.md says that they "take at most four registers". The plans are right and report every register, so this only hurts a caller who counts on four. Each request below swaps two adjacent blocks that fill both areas, with nothing protected and no spare stack. The results are the same on both kinds of machine.

| Registers | Moves | `scratch.registers` | Instructions |
|-|-|-|-:|
| `[8, 16, 16, 32, 32]` | 72 bytes from offset 0 to 144, and 144 from 72 to 0 | **all five** | 22 |
| `[1, 2, 4, 8, 16, 16]` | 23 bytes from offset 0 to 12, and 12 from 23 to 0 | **all six** | 14 |

Each should take four at most, and the extra ones gain nothing. With r0 protected, the first takes four registers and still 22 instructions. With r0 to r2 protected, the second takes three and still 14.

I only saw it with free registers of three or more widths. With eight of 8 bytes, eight of 16 and two of 32 on a byte-addressed machine, it happened in 2.5% of shuffles of records in 8-byte units. The most that I saw on any machine was nine.

### For the owner to decide
1. **Should free vector registers ever make a plan longer?** README.md says that more of the widest kind "usually" shorten it, and warns only of narrow ones. Put adjacent records of 44, 32, 4 and 36 bytes in the order third, second, fourth, first. With 16 free registers of 8 bytes, that takes 32 instructions. With 32 more of 64 bytes it takes 56, on either kind of machine. Adding 16 registers of 16 bytes instead lengthened 1.5% to 3% of shuffles in 4-byte units, and none in 8-byte units. Rule 13 pins these plans, as it does those in the bug above.
