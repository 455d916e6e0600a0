#!/bin/sh
# Checks that a key which stays open gives back the memory of its finished windows.
set -e

mkdir -p tmp
stet build bench/backlogs.stet -o tmp/backlogs

python3 - <<'END'
import resource, subprocess

def peak_after(backlog):
    subprocess.run(["tmp/backlogs", str(backlog)], check=True)
    return resource.getrusage(resource.RUSAGE_CHILDREN).ru_maxrss

short, long = peak_after(1), peak_after(100)
assert long < 2 * short, f"backlogs of 1 left {short}, and those of 100 left {long}"
END
