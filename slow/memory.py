#!/usr/bin/env python3
# Checks that large requests take no more memory than README.md says. Run it from the project's top.
# It takes a few minutes, and needs 14 GB.

import itertools
import os
import subprocess
import sys

PROGRAM = "tmp/memory"
LIMIT = 8 << 20  # The default max_moved_bytes.
PROMISED_MB = {"byte_addressed": 4_000, "whole_register": 14_000}


def peak_mb(kind, widths, shape, size, flags):
    command = [PROGRAM, kind, ",".join(map(str, widths)), shape, str(size), *flags]
    child = subprocess.Popen(command, stdout=subprocess.DEVNULL)
    _, status, usage = os.wait4(child.pid, 0)
    if status != 0:
        sys.exit(f"{' '.join(command)} failed")
    return usage.ru_maxrss * (1 if sys.platform == "darwin" else 1024) / 1e6


# Tries each shape on each machine at an eighth of the limit, since memory grows in proportion.
def hungriest_case(kind):
    shapes = ["equal_blocks", "odd_blocks", "records", "pairs", "widened_pairs", "shared_bytes"]
    machines = [[2], [64], [64, 1], [64, 2], [8] * 16 + [16] * 16]
    cases = itertools.product(machines, shapes, [[], ["busy"]])
    return max(cases, key=lambda case: peak_mb(kind, case[0], case[1], LIMIT // 8, case[2]))


subprocess.run(["stet", "build", "bench/memory.stet", "-o", PROGRAM], check=True)
results = []
for kind in PROMISED_MB:
    swaps = itertools.product([[8] * 16, [64], [1]], ["equal_blocks", "odd_blocks"], [[]])
    for widths, shape, flags in [*swaps, hungriest_case(kind)]:
        megabytes = peak_mb(kind, widths, shape, LIMIT, flags)
        is_within = megabytes <= PROMISED_MB[kind]
        print(f"{'ok' if is_within else 'OVER':4} {megabytes:6.0f} MB", kind, widths, shape, *flags)
        results.append(is_within)

sys.exit(0 if all(results) else 1)
