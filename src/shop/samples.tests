// Wires, reels, cribs and presses for every layer's tests. They're drawn from few values, so that
// generated wires often share a batch, and reels often run out.
pub module

import ./crib { Count, Crib }
import ./fitted { Fitted }
import ./reels { Reel }
import ./wires { Stock, Tooling, Wire }

pub type Few = Int where 0 <= it <= 4
pub type Color = red | blue
pub type Gauge = thin | thick

pub table Applicator | label: Str {
  ring               | "ring"
  fork               | "fork"
  bare               | "none"
}

pub data SampleWire {
  color: Color = :red,
  gauge: Gauge = :thin,
  left: Applicator = :ring,
  right: Applicator = :ring,
  length: SampleLength,
}

pub data SampleReel { color: Color = :red, gauge: Gauge = :thin, length: SampleReelLength }

pub type SampleLength = Int where 1 <= it <= 20
pub type SampleReelLength = Int where 0 <= it <= 60

// Returns the wires of one order, H1.
pub fn wires_of(samples: [SampleWire]) -> List<Wire> {
  List.filled_by(samples.size, index => {
    sample = samples[index]
    Wire {
      order: "H1",
      number: index + 1,
      stock: Stock { color: sample.color.name, gauge: sample.gauge.name },
      tooling: Tooling { left: sample.left.label, right: sample.right.label },
      length: sample.length,
    }
  })
}

// Returns reels that are named R1, R2 and so on.
pub fn reels_of(samples: [SampleReel]) -> List<Reel> {
  List.filled_by(samples.size, index => {
    sample = samples[index]
    Reel(
      "R{index + 1}",
      Stock { color: sample.color.name, gauge: sample.gauge.name },
      sample.length,
    )
  })
}

pub fn crib_of(rings: Count, forks: Count) -> Crib {
  Crib { counts: Map.of_pairs([("ring", rings), ("fork", forks)]) }
}

pub data SamplePresses { left: Applicator = :bare, right: Applicator = :bare }

// Gives the samples to the machines in order, and lists the last machine first.
pub fn fitted_of(samples: [SamplePresses]) -> Fitted {
  var fitted = Fitted()
  for index, on in reverse samples { fitted.set(index + 1, on.left.label, on.right.label) }
  fitted
}

pub fn presses_with(applicator: Applicator, samples: [SamplePresses]) -> Int {
  samples.sum(on => Int(on.left == applicator) + Int(on.right == applicator))
}
