#!/bin/sh
# Runs long streams through the built benchmark, which checks their totals. Keeping even 30 bytes
# for each finished window or key would take the streams of new keys over the limit.
set -e

mkdir -p tmp
stet build bench/main.stet -o tmp/bench

python3 - <<'END'
import resource, subprocess, sys

limit_mb = 100
for run in [
    "tumbling period 4000000 0",
    "session watermark 4000000 0",
    "tumbling count 10000000 1000",
    "hopping watermark 10000000 1000",
    "session period 10000000 1000",
]:
    subprocess.run(["tmp/bench", *run.split()], check=True)

peak = resource.getrusage(resource.RUSAGE_CHILDREN).ru_maxrss
peak_mb = peak / (1 << 20 if sys.platform == "darwin" else 1 << 10)
assert peak_mb < limit_mb, f"took {peak_mb} MB"
END
