# Notes

## Open questions about the spec
- **Which machine?** The spec doesn't say. This one loads and stores, and has no swap and no copy from stack to stack. Any bytes of a register can be written without disturbing the rest, and nothing has to be aligned.
- **What counts as available scratch space?** Every register that isn't protected, while it holds nothing that's needed, and as many bytes below the stack as the caller offers. Unused bytes inside the argument areas don't count.
- **May a protected register be saved, used and restored?** No. It's never written at all, since it may be a thread or frame pointer that a signal handler reads.
- **Is 8 MiB the right default for `max_moved_bytes`?** The spec has no limit, but without one a single huge move takes all the memory there is. A caller can raise it.
- **May a request be refused when some plan for it exists?** It may, if it offers less scratch space than README.md calls enough. With one register and no spare stack, `r0 -> [8]`, `r0 -> [16]`, `[8] -> [0]` is refused, though five instructions can do it. Refusing only when there's no way at all would take a search.
- **Should little scratch space come before a short plan?** It does. One shuffle of 1,000 odd-sized records, in 24,590 bytes, takes 48,341 instructions even with a megabyte of spare stack. Copying them out to that and back would take far fewer.

## Rules that must always hold
1. Every destination ends up with exactly its source's original value, or its constant, however the locations overlap.
2. A protected register is never written, and nor is any byte of the caller's own stack.
3. An argument that's already in place is never moved.
4. A plan uses only the scratch space that it reports, and that's never more than I offered. If it would need more, I get a refusal.
5. The stack pointer ends where the new layout needs it, and nothing that's needed is ever left below it.
6. A request that can't be met, such as two values for one place, is refused and never half obeyed.
7. A request that has no fault is never refused, if it leaves either amount of scratch space that README.md calls enough.

## Other rules
- Destinations may overlap if they ask for the same bytes: the same source bytes, or equal constants.
- A move of no bytes does nothing, but its places still have to exist, and the only constant that fits it is 0.
- Bytes that several moves ask for count toward `max_moved_bytes` once for each.
- A protected register or the caller's stack may be a destination if the value is already there.
- A register that holds an argument in place is never scratch, not even in its other bytes.
- A register that's saved, used and restored is listed as scratch, unless it's a destination. Destinations are never listed.
- The order of the moves doesn't change the plan. If a request has several faults, the refusal names one of them.
- The stack pointer falls at most once, in the first instruction, and rises at most once, in the last. It isn't kept aligned in between.
