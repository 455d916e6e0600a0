#!/bin/sh
# Checks that a million reports from 100,000 sources take seconds, and that memory follows the open
# sources, however often they report and however many were closed.
set -e

mkdir -p tmp
stet build bench/sensors.stet -o tmp/sensors

python3 - <<'END'
import resource, subprocess

def usage_after(reports, streams):
    subprocess.run(["tmp/sensors", "100000", str(reports), str(streams)], check=True)
    return resource.getrusage(resource.RUSAGE_CHILDREN)

first = usage_after(1_000_000, 1)
assert first.ru_utime < 15, f"a million reports took {first.ru_utime} s"

one = first.ru_maxrss
longer = usage_after(4_000_000, 1).ru_maxrss
assert longer < 1.25 * one, f"a million reports took {one}, and four million took {longer}"

many = usage_after(100_000, 20).ru_maxrss
assert many < 2 * one, f"one stream took {one}, and twenty in turn took {many}"
END
