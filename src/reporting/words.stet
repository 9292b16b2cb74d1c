// How the report writes times, wires and actions.
import batching/batches { Batch }
import shop/timeline { Action, Milliseconds }
import shop/wires { Wire }

// As in 1:02:03.450. The hours don't wrap at 24.
internal fn clock_time(at: Milliseconds) -> Text {
  within_hour = Int(at % 3_600_000)
  minutes = within_hour / 60_000
  seconds = within_hour / 1000 % 60
  milliseconds = within_hour % 1000
  "{at / 3_600_000}:{minutes.zero_pad(2)}:{seconds.zero_pad(2)}.{milliseconds.zero_pad(3)}"
}

internal fn wire_name(wire: Wire) -> Text { "{wire.order} #{wire.number}" }

internal fn describe(action: Action, batches: [Batch]) -> Text {
  match action {
    :take_batch(index) => "take batch {index + 1}: {describe_batch(batches[index])}"
    :pull_reel(reel) => "pull reel {reel}"
    :change_applicator(change) => if change.from is some(from) {
      "change {change.end} applicator from {from} to {change.to}"
    } else {
      "fit {change.end} applicator {change.to}"
    }
    :feed_lead_in(reel, length) => "feed a lead-in of {length} mm from {reel}"
    :cut(reel, wire) => "cut {wire_name(wire)}, {wire.length} mm from {reel}"
    :skip(wire) => "skip {wire_name(wire)}, {wire.length} mm: no reel can supply it"
    :return_applicator(end, applicator) => "return {end} applicator {applicator}"
    :wait_for_applicators => "wait for applicators"
  }
}

fn describe_batch(batch: Batch) -> Text {
  count = batch.wires.size.with_noun("wire", "wires")
  applicators = "{batch.tooling.left} / {batch.tooling.right}"
  "{count} of {batch.stock.color} {batch.stock.gauge}, applicators {applicators}"
}

expect clock_time(0) == "0:00:00.000"
expect clock_time(3_723_045) == "1:02:03.045"
expect clock_time(360_000_000 - 1) == "99:59:59.999"
