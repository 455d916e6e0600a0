#!/bin/sh
# Checks that a user can rely on the lateness rule in a claim of their own. Their project then proves
# much of this package again, at their types. Run it from the top of the project.
set -e

package=$PWD
project=$(mktemp -d)
trap 'rm -rf "$project"' EXIT
cd "$project"
stet new . tool empty
stet add "$package" acme/windows

cat > src/main.stet <<'END'
import acme/windows { Options, Windows }

data Call { bytes: Int }

type Usage = Windows<Text, Call, List<Int>>

fn bytes_of(call: Call) -> List<Int> { [call.bytes] }
fn append(edit all: List<Int>, more: List<Int>) { all.extend(more) }

fn is_missed(edit usage: Usage, time: Moment) -> Bool {
  claim result == (old usage).is_too_late(time.micros())

  usage.add("ann", time, Call { bytes: 1 }) is :handed_back(_, :too_late)
}

fn main() {
  var usage = Usage.new(Options { shape: :tumbling(1h) }, bytes_of, append)
  Console.print("{is_missed(edit usage, Moment.epoch())}")
  usage.advance_watermark(Moment.epoch())
  usage.open_source("east", 1m)
  usage.report_progress("east", Moment.epoch())
  usage.advance_clock(Moment.epoch())
  for source in usage.sources() { usage.close_source(source.name) }
  usage = Usage.restore(usage.checkpoint(), bytes_of, append)
  _ = usage.drop_key("ann")
  usage.finish()
  Console.print("{usage.take_outputs().size}")
}
END

stet prove
