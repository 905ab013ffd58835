#!/usr/bin/env python3
# Checks that large requests take no more memory than README.md says. Run it from the project's top.

import os
import subprocess
import sys

PROGRAM = "tmp/memory"
LIMIT = 8 << 20  # The default max_moved_bytes.
PROMISED_MB = {"byte_addressed": 230, "whole_register": 690}


def peak_mb(kind, widths, shape, size):
    command = [PROGRAM, kind, ",".join(map(str, widths)), shape, str(size)]
    child = subprocess.Popen(command, stdout=subprocess.DEVNULL)
    _, status, usage = os.wait4(child.pid, 0)
    if status != 0:
        sys.exit(f"{' '.join(command)} failed")
    return usage.ru_maxrss * (1 if sys.platform == "darwin" else 1024) / 1e6


def is_within_promise(kind, widths, shape):
    megabytes = peak_mb(kind, widths, shape, LIMIT)
    is_within = megabytes <= PROMISED_MB[kind]
    print(f"{'ok' if is_within else 'OVER':4} {megabytes:6.0f} MB  {kind} {shape} {widths}")
    return is_within


subprocess.run(["stet", "build", "bench/memory.stet", "-o", PROGRAM], check=True)
results = []
for kind in PROMISED_MB:
    for widths in [[8] * 16, [64], [1]]:
        for shape in ["equal_blocks", "odd_blocks"]:
            results.append(is_within_promise(kind, widths, shape))

sys.exit(0 if all(results) else 1)
