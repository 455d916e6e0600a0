// Totals each customer's usage by the hour. With no trigger there are only final results, so each
// can be billed as it comes.

import windows { Options, Windows }

data Call { customer: Text, minute: Int, bytes: Int }

fn bytes_of(call: Call) -> Int { call.bytes }
fn add_bytes(edit total: Int, more: Int) { total += more }

fn bill(edit usage: Windows<Text, Call, Int>) {
  for output in usage.take_outputs() {
    match output {
      :result(hour) =>
        Console.print("bill {hour.key} for {hour.value} bytes from {hour.window.start}")
      :retraction(_) => panic("nothing is retracted without a trigger")
    }
  }
}

fn main() {
  options = Options { shape: :tumbling(1h), allowed_lateness: 10m }
  var usage = Windows<Text, Call, Int>.new(options, bytes_of, add_bytes)
  calls = [
    Call { customer: "ann", minute: 5, bytes: 100 },
    Call { customer: "bo", minute: 65, bytes: 7 },
    Call { customer: "ann", minute: 58, bytes: 20 },  // Late, but within ten minutes.
    Call { customer: "bo", minute: 80, bytes: 2 },
    Call { customer: "ann", minute: 59, bytes: 3 },  // Too late.
  ]

  for call in calls {
    time = Moment.epoch() + call.minute * 1m
    if usage.add(call.customer, time, call) is :handed_back(missed, reason) {
      Console.print("set aside {missed.bytes} bytes of {missed.customer}: {reason}")
    }

    usage.advance_watermark(time)
    bill(edit usage)
  }

  usage.finish()
  bill(edit usage)
}
