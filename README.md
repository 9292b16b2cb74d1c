# reelcut

Plans a day in a wire-harness shop. It groups the ordered wires into batches that share a color, gauge and applicator pair, and simulates several cutting machines that draw on one rack of reels. It prints each machine's timeline, every applicator change, the reels' leftover lengths and the wires that couldn't be supplied.

## Running it

    stet build
    tmp/main example/reels.csv example/orders.csv --machines 2 --crib example/crib.csv

The files are CSV with a header, and lengths are whole millimeters.

    reel,color,gauge,length_mm
    R1,red,0.5,4000

    order,color,gauge,length_mm,left_applicator,right_applicator
    door,red,0.5,1800,ring,spade

    applicator,count
    ring,2

    machine,left_applicator,right_applicator
    1,ring,spade
    2,none,pin

Each row of the orders is one wire, unless they have a `quantity` column. A row then counts as that many copies of itself, one after another, and the file may order 1,000,000 wires in all. Any other heading that reads `quantity` or `qty` with capitals and invisible characters disregarded, such as `Quantity`, is refused. Any other spelling, such as `Qty.` or `count`, is ignored, so each row is then one wire.

In all four files, a row whose cells are all empty or only spaces of any kind is skipped, wherever it is and however many cells it has. The header is the first row that's left.

A cell in quotes, such as a note, may have several lines. But two ditto marks (`"`) would make one such note of the rows between them. So in all four files, a row that runs over several lines is refused if two of those lines each have at least as many commas as separate the headings. Commas inside quotes count, and the message gives the line where the row starts. A ditto mark on a row that was left short can still swallow the next row.

A gauge such as `1.0` or `0.50` is read as `1` or `0.5`. The applicator `none` means a bare end, for which the machine changes nothing.

The crib lists the applicators that you own, and the plan never has more of one fitted at once. A machine takes the batch with the fewest changes that the crib has applicators for. If there's none, it returns its own and waits. A batch that needs more than you own isn't made, and its wires are listed as not supplied. Without `--crib`, there are enough applicators for every machine, and the batches are taken in order.

The last file is for `--fitted`, as in `--fitted example/fitted.csv`, and says what's still on the presses as the shift begins. There `none` means an empty press, and a machine that isn't listed has both empty. Starting with an applicator on takes no time, and the machine treats it as one that it fitted itself. The crib has to count these applicators too, and the run is refused if more of one are on than it lists.

Here is part of the first command's report. `dash #4` is the fourth wire of the order dash. The last batch needs a ring, and machine 2 has both, so machine 1 returns its applicators.

    Machine 1
      0:00:00.000  take batch 1: 1 wire of green 0.5, applicators pin / spade
      0:00:00.000  skip dash #4, 400 mm: no reel can supply it
      0:00:00.000  take batch 2: 1 wire of red 0.5, applicators pin / spade
      0:00:00.000  pull reel R1
      0:00:45.000  fit left applicator pin
      0:02:45.000  fit right applicator spade
      0:04:45.000  feed a lead-in of 150 mm from R1
      0:04:45.075  cut dash #2, 600 mm from R1
      0:04:45.875  return left applicator pin
      0:04:45.875  return right applicator spade
      0:04:45.875  finish

    Reels (mm)
      reel  color  gauge  start  cuts  lead-ins  leftover
      R1    red    0.5     4000  3300       450       250
      R2    red    0.5     2500  1800       150       550
      B1    black  1       2000  1200       150       650

| Option | Default | What it sets |
|-|-|-|
| `--crib` | no limit | The file of the applicators that you own |
| `--fitted` | all empty | The file of what's on the presses as the shift begins |
| `--machines` | 3 | How many machines run side by side |
| `--lead-in` | 150 | The millimeters fed each time that a reel is pulled |
| `--feed-speed` | 2000 | The millimeters fed each second |
| `--cut-time` | 500ms | The time to cut and crimp a wire once it's fed |
| `--reel-change` | 45s | The time to pull a reel |
| `--applicator-change` | 2m | The time to change one applicator |

An option that's given twice is refused, even with the same value.

It exits with 0 if every wire was cut, 1 if some weren't supplied (as in the example), 2 for a bad file or option, and 3 if the report couldn't be written. A closed pipe, as after `| head`, ends it with 141. It changes no file. NOTES.md has the finer rules.

## What's proved
**Quantities**
- The rows that were read give as many wires as their quantities add up to. Once a `quantity` column is found, no more than 1,000,000 wires are planned. Finding the column, and that each wire is a copy of its row, are only tested.

**Reels**
- A reel gives a cut exactly when it has the wire's color and gauge, and its remaining length minus the lead-in covers the wire. It's then charged just that length, plus the lead-in if the cut follows a pull. A refused cut changes nothing. The lead-in is the one that the shift was set to.
- A reel's starting length always equals its total of cuts, its total of lead-ins and its remaining length. Nothing that a machine asks of the rack makes a reel longer.

**Batches**
- Batching puts every wire in exactly one batch. A batch holds just the ordered wires of its color, gauge and applicator pair, as often as they were ordered.
- The queue of batches never gives one out twice, and only says that it's empty once it has given out all that can be made. Without a crib, that's all of them, in order.

**The crib**
- The batches that are set aside are just those that need more of an applicator than you own, and the queue gives out none of them. The reason given is the left applicator if there are too few of that, and otherwise the right one.
- The queue only gives a machine a batch if the crib has an applicator for each of its changes, and just those leave the crib. Of such batches, it's the one with the fewest changes, and then the lowest number.
- A machine is only told to wait if batches remain and it can take none. That never happens if its presses are empty and every applicator is back.
- Each applicator that a machine started with or got from the crib has gone back just once, or is still on when its timeline ends. It gives back no others.
- A machine gives back all that it has on before it waits for applicators. One that comes off in a change only goes back once that change has ended, by that machine's clock.

**What's still on the presses**
- What's taken from a fitted file has only machines that you have and, with a crib, no more of an applicator than the crib lists.
- The queue's crib starts with what you own, less what it's told is already on the presses.
- Every machine that starts with an applicator on is run, however few batches there are.
- The first change at a press is from the applicator that its machine started with, or is a fit if the press was empty, unless the machine has returned that applicator by then.

**Each machine's timeline**
- It shows just the batches that the queue gave that machine. The machine only stops when the queue is empty.
- It has each wire of those batches once and in order, as cut or as skipped, and no other wire.
- Its cuts and lead-ins are exactly those that the rack charged that machine for: the same reels, wires and lengths.
- It skips a wire only if every reel of the wire's color and gauge has refused it. A reel refuses only what it can't cover.
- A wire is only cut with its applicator on at each end that isn't bare, going by what the machine started with and the changes and returns since.
- Each change or return takes off just what was on that press. A change puts on a different applicator, and is never to or from `none`.

**The command**
- Once its options are accepted, it only exits with 0 or 1 after planning the shift and writing the report without an error. The code is then 0 if no timeline skips a wire and no batch was set aside, and otherwise 1. That a bad option exits with 2 is only tested.
- Reading the files, planning and writing the report use neither the time of day nor random numbers.

## Where the proofs stop
It's only tested that a good file is accepted and read correctly, that a bad one is refused, and that the shift is planned with the files and options that you gave.

The proofs follow one machine, and one call of a reel or of the queue, at a time. It isn't proved that all the machines share one queue and one rack, filled from your files, or that the report's reels are that rack's. Nor is it proved that the machines act in order of time. So these four facts about a whole shift are only tested:
- Each batch is set aside or is in just one timeline, so each ordered wire is cut or listed once.
- A reel's totals in the report are the sums of its cuts and lead-ins in all the timelines.
- No reel's leftover could supply a wire that was skipped.
- At no moment are more of an applicator fitted than you own.

The proofs end at the timelines, before they're turned into text. So what the report shows is only tested, and that includes its list of wires that weren't supplied. The proofs don't say that a shift finishes, or that it never panics. They take it from Stet that each call of a reel or of the queue is one step.

## What's only tested
- The four facts above, on generated shifts and in the reports of large ones.
- Machines never wait on each other for ever. It's also checked whenever a machine starts to wait that another is still at work, so a mistake there would stop the run with a panic.
- A file with quantities gives the report and exit code of its rows written out, on generated files and on one that orders a million wires.
- Blank rows don't change what's read from any of the four files, and rows that all have their cells are each read or else refuse the file, whatever quotes are in their notes. Both are tested on generated files.
- No invisible character hides a quantity heading, no option can be given twice, and a machine that you don't have is named, even with a million digits.
- Machines that race for one reel never get the same length, and the reels add up at every step.
- A machine pulls a reel and feeds a lead-in from it before it cuts from it.
- A bare end leaves its press as it is, and takes no time.
- A fitted file whose presses are all empty changes neither the report nor the exit code, on generated files. Starting with an applicator on takes no time and isn't shown.
- The choice of reels, the times, the returns and the waits, and which waiting machine goes first, which are compared with a plain model, and don't depend on the order in which tasks run. So the same files and options give the same report.
- The order of the batches, the options and their defaults, reading the files, telling which names and gauges are the same and writing the report. A script audits the report of a shift with 200,000 wires against its files. A million wires take about 3 s and 700 MB, or 1 GB if few of them can be supplied.
- A script audits 50,000 batches of 200 applicator pairs on 20 machines against their crib. That shift takes under a second. Each choice looks at every pair that's left, so with 50,000 different pairs it takes about 5 s. The script also audits that shift with every applicator on a machine at the start, and one in which 20,000 machines start with one on.
