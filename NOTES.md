# Notes

## Open questions about the spec
- **Does rule 14 cover freeing a protected register that a move reads?** I took it that it does. But the earlier answers are pinned, so keeping it in full would mean trying every set of the free registers that are only read, which doubles with each one. Every set is tried if there are six at most. With more, it's all of them and then the 64 smallest sets, so freeing such a register can still lose a plan that needed two or more of the others. Freeing registers that no move names never does.

## Rules that must always hold
1. Every destination ends up with exactly its source's original value, or its constant, however the locations overlap. On a whole-register machine, that's so whatever a write leaves in the rest of its register.
2. A protected register is never written, and nor is any byte of the caller's own stack.
3. An argument that's already in place is never moved. On a whole-register machine, its register isn't written at all.
4. A plan uses only the scratch space that it reports, and that's never more than I offered. If it would need more, I get a refusal. The padding that aligns the stack counts.
5. The stack pointer ends where the new layout needs it, and nothing that's needed is ever left below it.
6. A request that can't be met, such as two values for one place, is refused and never half obeyed.
7. A request that has no fault is never refused, if it leaves the scratch space that README.md calls enough for its kind.
8. A widened argument is the same number as its source's original value, however the locations overlap.
9. On a whole-register machine, an instruction names a register only at its first byte.
10. Of the caller's own bytes, a plan reads only sources. It never writes padding in a stack slot.
11. On the default machine, a request that widens nothing gets exactly the plan or refusal that it got before there were whole-register machines and widening, apart from the wording of `not_enough_scratch`. This gives way only as far as the rules from 14 on need, and a refusal changes only into a plan.
12. After every instruction of a plan, the stack pointer is a multiple of the machine's stack alignment away from where it began.
13. With an alignment of 1, every request gets exactly the plan or refusal that it got before there were alignments, apart from that same wording. This gives way just as rule 11 does.
14. Freeing registers in a bare request never turns a plan into a refusal. A request is *bare* once every register that no move names is protected. The open question above has the one gap.
15. On a whole-register machine, a plan that takes scratch stack is never longer than the bare request's plan, unless it takes less stack than that one does, before padding.
16. Offering more spare stack never turns a plan into a refusal.
17. On a byte-addressed machine, a request that only copies from stack to stack takes four registers at most, whatever their widths. Keeping to that costs no stack, but may lengthen its plan. Arguments in place don't count as copies.

## Other rules
- Both kinds of machine load and store, and have no swap and no copy from stack to stack. Only the stack pointer has to be aligned. On the default kind, any bytes of a register can be written without disturbing the rest.
- Scratch space is every register that isn't protected, while it holds nothing that's needed, and as many bytes below the stack as the caller offers. Unused bytes inside the argument areas don't count.
- A protected register is never saved, used and restored, since it may be a thread or frame pointer that a signal handler reads.
- `max_moved_bytes` is 8 MiB unless the caller raises it.
- A request that offers less scratch space than README.md calls enough may be refused, even if some plan for it exists, and may take longer to answer.
- Padding has to fit in the spare stack, and the stack that's enough is rounded up to the alignment.
- Taking little scratch space is an aim, and the promises are the limits that README.md states. Stack that's offered may be used, even if a plan could do without it.
- Beyond what rule 15 rules out, a free register may lengthen a plan, even a wide one.
- Pieces of odd sizes may be moved a byte at a time, however much room there is.
- Destinations may overlap if they ask for the same bytes: the same source bytes, equal constants, or the sign of the same source byte. A zero that a widening adds counts as a constant.
- A move of no bytes does nothing, and doesn't count as naming a register. But its places still have to exist, and the only constant that fits it is 0.
- Bytes that several moves ask for count toward `max_moved_bytes` once for each.
- A protected register or the caller's stack may be a destination if the value is already there. A widening is never in place, so it can't go there.
- A widening's larger width is what has to exist and be writable at its destination, and what counts toward `max_moved_bytes`. At its source, only the smaller width has to exist.
- A register that holds an argument in place is never scratch, not even in its other bytes.
- A register that's saved, used and restored is listed as scratch, unless it's a destination. Destinations are never listed.
- On a whole-register machine, a load may take in bytes that no move names, if they're inside either argument area or the reported stack.
- The order of the moves doesn't change the plan. If a request has several faults, the refusal names one of them.
- The stack pointer falls at most once, in the first instruction, and rises at most once, in the last.
- A stack alignment is a power of two from 1 to 64, and is 1 unless it's given. The old stack pointer is taken to be aligned.
- The scratch stack is rounded up to the next multiple of the alignment. The padding is below the bytes that are used, and is neither read nor written. A plan that needs no scratch stack takes none.
- A request whose areas differ in size by other than a multiple of the alignment is refused, even if it has no moves. Neither size has to be a multiple by itself.
- The simulator faults on an adjustment that isn't a multiple of the alignment. That's the fault that it names, even if the adjustment would also leave the stack.
- On every machine, `not_enough_scratch` says "the plan needs more scratch space, such as more spare stack or another free register".
- A call isn't ordinary if its two areas differ in size by other than a multiple of 8. Its plan may be longer, or use the spare stack.
- The "two free" registers of an ordinary call are neither protected nor named by a move.
- If a widening starts at its own source, and another move keeps those bytes in place, only the added bytes are written. In a register of a whole-register machine, the widening is refused.
