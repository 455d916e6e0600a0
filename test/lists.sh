#!/bin/sh
# Checks that a session which keeps a list takes linear time. Each run needs under 0.1 s of
# processor time, and several seconds if the list is copied for each event.
set -e

mkdir -p tmp
stet build bench/lists.stet -o tmp/lists

python3 - <<'END'
import os, subprocess

def seconds_used():
    times = os.times()
    return times.children_user + times.children_system

for direction in ["forwards", "backwards"]:
    before = seconds_used()
    subprocess.run(["tmp/lists", direction], check=True)
    took = seconds_used() - before
    assert took < 1.5, f"{direction} took {took:.1f} s"
END
