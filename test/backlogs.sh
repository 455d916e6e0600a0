#!/bin/sh
# Checks that a key which stays open gives back the memory of its finished windows, for each shape
# and trigger.
set -e

mkdir -p tmp
stet build bench/backlogs.stet -o tmp/backlogs

python3 - <<'END'
import os

def peak_after(*arguments):
    child = os.posix_spawn("tmp/backlogs", ["backlogs", *arguments], os.environ)
    _, status, usage = os.wait4(child, 0)
    assert status == 0, f"{arguments} failed"
    return usage.ru_maxrss

faults = []
for shape in ["tumbling", "hopping", "session", "joined"]:
    for trigger in ["final", "watermark", "count", "period"]:
        short, long = peak_after(shape, trigger, "1"), peak_after(shape, trigger, "150")
        if long >= 2 * short:
            faults.append(f"{shape} {trigger}: short backlogs left {short}, and long ones {long}")

assert not faults, "\n".join(faults)
END
