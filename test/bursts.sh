#!/bin/sh
# Checks that the memory of a burst of keys is given back once their windows have finished.
set -e

mkdir -p tmp
stet build bench/bursts.stet -o tmp/bursts

python3 - <<'END'
import resource, subprocess

def peak_after(streams):
    subprocess.run(["tmp/bursts", str(streams)], check=True)
    return resource.getrusage(resource.RUSAGE_CHILDREN).ru_maxrss

one, many = peak_after(1), peak_after(20)
assert many < 2 * one, f"one burst took {one}, and twenty in turn took {many}"
END
