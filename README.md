# reelcut

Plans a day in a wire-harness shop. It groups the ordered wires into batches that share a color, gauge and applicator pair, and simulates several cutting machines that draw on one rack of reels. It prints each machine's timeline, every applicator change, the reels' leftover lengths and the wires that no reel could supply.

## Running it

    stet build
    tmp/main example/reels.csv example/orders.csv --machines 2

Both files are CSV with a header, and lengths are whole millimeters. Each row of the orders is one wire.

    reel,color,gauge,length_mm
    R1,red,0.5,4000

    order,color,gauge,length_mm,left_applicator,right_applicator
    door,red,0.5,1800,ring,spade

Here is part of the example's report. `dash #3` is the third wire of the order dash.

    Machine 2
      0:00:00.000  take batch 3: 2 wires of black 1.0, applicators ring / ring
      0:00:00.000  pull reel B1
      0:00:45.000  fit left applicator ring
      0:02:45.000  fit right applicator ring
      0:04:45.000  feed a lead-in of 150 mm from B1
      0:04:45.075  cut door #2, 1200 mm from B1
      0:04:46.175  skip dash #3, 1200 mm: no reel can supply it
      0:04:46.175  finish

    Reels (mm)
      reel  color  gauge  start  cuts  lead-ins  leftover
      R1    red    0.5     4000  3300       450       250
      R2    red    0.5     2500  1800       150       550
      B1    black  1.0     2000  1200       150       650

| Option | Default | What it sets |
|-|-|-|
| `--machines` | 3 | How many machines run side by side |
| `--lead-in` | 150 | The millimeters fed each time that a reel is pulled |
| `--feed-speed` | 2000 | The millimeters fed each second |
| `--cut-time` | 500ms | The time to cut and crimp a wire once it's fed |
| `--reel-change` | 45s | The time to pull a reel |
| `--applicator-change` | 2m | The time to change one applicator |

It exits with 0 if every wire was cut, 1 if some weren't supplied (as in the example), 2 for a bad file or option, and 3 if the report couldn't be written. It changes no file. NOTES.md has the finer rules.

## What's proved
- A reel gives a cut exactly when it has the wire's color and gauge, and its remaining length minus the lead-in covers the wire. It's then charged just that length, plus the lead-in if the cut follows a pull. A refused cut changes nothing.
- A reel's starting length always equals its total of cuts, its total of lead-ins and its remaining length.
- Batching puts every wire in exactly one batch. A batch holds just the ordered wires of its color, gauge and applicator pair, as often as they were ordered.
- A machine that finishes a batch has recorded each of its wires once, as cut or as skipped, and no other wire.

## What's checked as it runs
- A machine has a wire's applicators fitted at every cut.

## What's only tested
- Machines that race for one reel never get the same length, and the reels add up at every step.
- The cuts and lead-ins in the timelines are those that the reels were charged for.
- Each batch goes to one machine, and a wire is skipped only if no reel could supply it.
- The choice of reels and the times, which are compared with a plain model, and don't depend on the order in which tasks run.
- Reading the files and writing the report. A script audits the report of a shift with 200,000 wires. A million wires take about 3 s and 800 MB.
