# Notes

## Open questions about the spec
- **Which machine?** The spec doesn't say. This one loads and stores, and has no swap and no copy from stack to stack. Any bytes of a register can be written without disturbing the rest, and nothing has to be aligned.
- **What counts as available scratch space?** Every register that isn't protected, while it holds nothing that's needed, and as many bytes below the stack as the caller offers. Unused bytes inside the argument areas don't count.
- **May a protected register be saved, used and restored?** No. It's never written at all, since it may be a thread or frame pointer that a signal handler reads.

## Rules that must always hold
1. Every destination ends up with exactly its source's original value, or its constant, however the locations overlap.
2. A protected register is never written, and nor is any byte of the caller's own stack.
3. An argument that's already in place is never moved.
4. A plan uses only the scratch space that it reports, and that's never more than I offered. If it would need more, I get a refusal.
5. The stack pointer ends where the new layout needs it, and nothing that's needed is ever left below it.
6. A request that can't be met, such as two values for one place, is refused and never half obeyed.
