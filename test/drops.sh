#!/bin/sh
# Checks that dropping a million keys takes seconds, and that their memory is given back though the
# watermark never moves.
set -e

mkdir -p tmp
stet build bench/drops.stet -o tmp/drops

python3 - <<'END'
import os

def usage_of(shape, order, keys, streams):
    child = os.posix_spawn("tmp/drops", ["drops", shape, order, str(keys), str(streams)], os.environ)
    _, status, usage = os.wait4(child, 0)
    assert status == 0, f"{shape} {order} failed"
    return usage

for shape, order in [("tumbling", "oldest"), ("hopping", "newest"), ("session", "shuffled")]:
    took = usage_of(shape, order, 1_000_000, 1).ru_utime
    assert took < 30, f"{shape} {order}: a million keys took {took} s"

    one, many = (usage_of(shape, order, 50_000, streams).ru_maxrss for streams in [1, 20])
    assert many < 1.5 * one, f"{shape} {order}: one stream took {one}, and twenty in turn took {many}"
END
