# Notes

## Open questions about the spec
- **Which machine?** The spec doesn't say. This one loads and stores, and has no swap and no copy from stack to stack. Any bytes of a register can be written without disturbing the rest, and nothing has to be aligned.
- **What counts as available scratch space?** Every register that isn't protected, while it holds nothing that's needed, and as many bytes below the stack as the caller offers. Unused bytes inside the argument areas don't count.
- **May a protected register be saved, used and restored?** No. It's never written at all, since it may be a thread or frame pointer that a signal handler reads.

## Rules that must always hold
1. Every destination ends up with exactly its source's original value, or its constant, however the locations overlap.
2. A protected register is never written, and nor is any byte of the caller's own stack.
3. An argument that's already in place is never moved.
4. A plan uses only the scratch space that it reports, and that's never more than I offered. If it would need more, I get a refusal.
5. The stack pointer ends where the new layout needs it, and nothing that's needed is ever left below it.
6. A request that can't be met, such as two values for one place, is refused and never half obeyed.
7. A request that has no fault is never refused, if it leaves either amount of scratch space that README.md calls enough.

## Other rules
- Destinations may overlap if they ask for the same bytes: the same source bytes, or equal constants.
- A move of no bytes does nothing, but its registers still have to exist.
- A protected register or the caller's stack may be a destination if the value is already there.
- A register that holds an argument in place is never scratch, not even in its other bytes.
- A register that's saved, used and restored is listed as scratch, unless it's a destination. Destinations are never listed.
- The order of the moves doesn't change the plan. If a request has several faults, the refusal names one of them.
- The stack pointer falls at most once, in the first instruction, and rises at most once, in the last. It isn't kept aligned in between.
