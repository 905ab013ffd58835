# shuffle
Rearranges arguments that are already in registers and stack slots into another function's layout.
