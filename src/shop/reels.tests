import ./wires { Tooling, WireLength }

const red = Stock { color: "red", gauge: "0.5" }

fn wire_of(stock: Stock, length: WireLength) -> Wire {
  Wire { order: "H1", number: 1, stock, tooling: Tooling { left: "A", right: "B" }, length }
}

test "the first cut may use all that the lead-in leaves, and not a millimeter more" {
  var reel = Reel("R1", red, 600)
  expect not reel.feed_and_cut(wire_of(red, 501), 100)
  expect reel == Reel("R1", red, 600)
  expect reel.feed_and_cut(wire_of(red, 500), 100)
  expect (reel.in_cuts, reel.in_lead_ins, reel.remaining) == (500, 100, 0)
}

test "a later cut leaves a lead-in on the reel, and doesn't spend it" {
  var reel = Reel("R1", red, 1200)
  expect reel.feed_and_cut(wire_of(red, 500), 100)
  expect not reel.cut(wire_of(red, 501), 100)
  expect reel.cut(wire_of(red, 500), 100)
  expect (reel.in_cuts, reel.in_lead_ins, reel.remaining) == (1000, 100, 100)
}

test "a reel doesn't supply another color or gauge" {
  other = each(Stock { ..red, color: "blue" }, Stock { ..red, gauge: "0.75" })
  var reel = Reel("R1", red, 1000)
  expect not reel.feed_and_cut(wire_of(other, 1), 0)
  expect not reel.cut(wire_of(other, 1), 0)
}

test "the largest lengths don't overflow" {
  largest = Int.max_value()
  var reel = Reel("R1", red, largest)
  expect not reel.feed_and_cut(wire_of(red, largest), largest)
  expect reel.feed_and_cut(wire_of(red, largest - 1), 1)
  expect not reel.cut(wire_of(red, largest), largest)
}
