# Notes

## Open questions about the spec
- **Should freeing a register that no move names be safe in any request, and not just in a bare one?** The owner settled rule 10 as the program stands, in the words "freeing registers that no move names never loses a plan". That's true if the request starts out bare, so the rule says that. Otherwise it can fail, with less than enough scratch space. Take a whole-register machine with registers of 1 and 4 bytes, areas of 12 bytes and 3 spare ones, and copy 8 bytes from offset 2 to 0 and 4 from offset 2 to 8. That gets a plan with r1 protected, and is refused with r1 free. Mending it would change answers.

## Rules that must always hold
1. Every destination ends up with exactly its source's original value, or its constant, however the locations overlap. A widened argument is the same number as its source was. On a whole-register machine, that's so whatever a write leaves in the rest of its register.
2. A protected register is never written, not even to be saved and restored, since a signal handler may read it. The caller's own stack is never written, and only its sources are read.
3. An argument that's already in place is never moved, and the other bytes of its register aren't scratch space. On a whole-register machine, that register isn't written at all.
4. A plan uses only the scratch space that it reports, and that's never more than was offered. If it would need more, the request is refused. Unused bytes in a stack slot, or elsewhere in the argument areas, are never written.
5. The scratch stack is rounded up to the next multiple of the alignment, and that padding counts as scratch space. It's below the bytes that are used, and is neither read nor written. A plan that needs no scratch stack takes none.
6. The stack pointer ends where the new layout needs it, and nothing that's needed is ever left below it. After every instruction, it's a multiple of the alignment away from where it began.
7. On a whole-register machine, an instruction names a register only at its first byte.
8. A request that can't be met, such as two values for one place, is refused and never half obeyed.
9. A request that has no fault is never refused, if it leaves the scratch space that README.md calls enough for its kind.
10. More scratch space does no harm in these ways. A request is *bare* if every register that no move names is protected.
    - Offering more spare stack never loses a plan.
    - Freeing registers that no move names never loses a bare request's plan. Nor does freeing those that it only reads, if it has six of them at most. With more, nothing is promised.
    - On a whole-register machine, a plan that takes scratch stack is never longer than the bare request's plan, unless it takes less stack than that one does, before padding.
11. On a byte-addressed machine, a request that only copies from stack to stack takes four registers at most, whatever their widths. Keeping to that costs no stack, but may lengthen its plan. Arguments in place don't count as copies.

## Other rules
### Requests
- Destinations may overlap if they ask for the same bytes: the same source bytes, equal constants, or the sign of the same source byte. A zero that a widening adds counts as a constant.
- A move of no bytes does nothing, and doesn't count as naming a register. But its places still have to exist, and the only constant that fits it is 0.
- Bytes that several moves ask for count toward `max_moved_bytes` once for each.
- A protected register or the caller's stack may be a destination if the value is already there. A widening can't go there.
- A widening's larger width is what has to exist and be writable at its destination, and what counts toward `max_moved_bytes`. At its source, only the smaller width has to exist.
- If a widening starts at its own source, and another move keeps those bytes in place, only the added bytes are written. In a register of a whole-register machine, the widening is refused.

### Plans
- A register that's in use may be saved, used as scratch space and restored. It's then listed in the plan's scratch space, unless it's a destination. Destinations are never listed.
- On a whole-register machine, a load may take in bytes that no move names, if they're inside either argument area or the reported stack.
- A call isn't ordinary if its two areas differ in size by other than a multiple of 8. The "two free" registers of an ordinary call are neither protected nor named by a move.

### Refusals and faults
- If a request has several faults, the refusal names one of them.
- Areas that would misalign the stack are refused even if there are no moves.
- On every machine, `not_enough_scratch` says "the plan needs more scratch space, such as more spare stack or another free register".
- On a whole-register machine, the simulator leaves junk in the rest of a register that's written, and faults on an instruction that names any byte but the first. No fault changes anything.
- If an adjustment is misaligned and would also leave the stack, the simulator's fault is `misaligned_stack`.
