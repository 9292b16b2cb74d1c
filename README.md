# reelcut

reelcut plans a day of cutting in a wire-harness shop. You give it the reels on your rack and the day's orders. It groups the ordered wires into batches that share a color, a gauge and a pair of crimp applicators, so that the machines seldom change tooling. Then it simulates several cutting machines that draw on the one rack. Its report shows what each machine does and when, what's left on each reel, and which wires couldn't be supplied. It changes no file.

## Planning a day

The files are CSV with a header, and lengths are whole millimeters. `example/reels.csv` has a row for each reel on the rack.

    reel,color,gauge,length_mm
    R1,red,0.5,4000
    R2,red,0.5,2500
    B1,black,1.0,2000

`example/orders.csv` has a row for each wire, with the applicator that crimps each of its ends.

    order,color,gauge,length_mm,left_applicator,right_applicator
    door,red,0.5,1800,ring,spade
    door,black,1.0,1200,ring,ring
    door,red,0.5,1800,ring,spade
    dash,red,0.5,900,ring,spade
    dash,red,0.5,600,pin,spade
    dash,black,1.0,1200,ring,ring
    dash,green,0.5,400,pin,spade

From the top of this project, build the tool and plan those orders on two machines.

    stet build
    tmp/main example/reels.csv example/orders.csv --machines 2

It prints this report.

    Machine 1
      0:00:00.000  take batch 1: 1 wire of green 0.5, applicators pin / spade
      0:00:00.000  skip dash #4, 400 mm: no reel can supply it
      0:00:00.000  take batch 2: 1 wire of red 0.5, applicators pin / spade
      0:00:00.000  pull reel R1
      0:00:45.000  fit left applicator pin
      0:02:45.000  fit right applicator spade
      0:04:45.000  feed a lead-in of 150 mm from R1
      0:04:45.075  cut dash #2, 600 mm from R1
      0:04:45.875  take batch 4: 3 wires of red 0.5, applicators ring / spade
      0:04:45.875  pull reel R1
      0:05:30.875  change left applicator from pin to ring
      0:07:30.875  feed a lead-in of 150 mm from R1
      0:07:30.950  cut door #1, 1800 mm from R1
      0:07:32.350  pull reel R2
      0:08:17.350  feed a lead-in of 150 mm from R2
      0:08:17.425  cut door #3, 1800 mm from R2
      0:08:18.825  pull reel R1
      0:09:03.825  feed a lead-in of 150 mm from R1
      0:09:03.900  cut dash #1, 900 mm from R1
      0:09:04.850  finish

    Machine 2
      0:00:00.000  take batch 3: 2 wires of black 1, applicators ring / ring
      0:00:00.000  pull reel B1
      0:00:45.000  fit left applicator ring
      0:02:45.000  fit right applicator ring
      0:04:45.000  feed a lead-in of 150 mm from B1
      0:04:45.075  cut door #2, 1200 mm from B1
      0:04:46.175  skip dash #3, 1200 mm: no reel can supply it
      0:04:46.175  finish

    Applicator changes
             time  machine  end    from  to
      0:00:45.000        1  left   -     pin
      0:00:45.000        2  left   -     ring
      0:02:45.000        1  right  -     spade
      0:02:45.000        2  right  -     ring
      0:05:30.875        1  left   pin   ring

    Reels (mm)
      reel  color  gauge  start  cuts  lead-ins  leftover
      R1    red    0.5     4000  3300       450       250
      R2    red    0.5     2500  1800       150       550
      B1    black  1       2000  1200       150       650

    Not supplied
      wire     color  gauge    mm  why
      dash #3  black  1      1200  no reel has enough left
      dash #4  green  0.5     400  not in the rack

    Cut 5 of 7 wires in 4 batches, in 0:09:04.850.

The times count from the start of the shift, and `dash #4` is the fourth wire of the order dash. A lead-in is the length that a machine feeds through, and loses, each time that it pulls a reel. Two wires weren't supplied, because B1 ran short and the rack has no green, so this run exits with 1.

## Planning with the applicators that you own

That plan took it that there are enough applicators for every machine, so the machines took the batches in order. To plan with only the ones that you own, list them in a crib file, such as `example/crib.csv`.

    applicator,count
    pin,1
    ring,2
    spade,1

If yesterday's applicators are still on, list those in a fitted file, such as `example/fitted.csv`. Each machine has a left press and a right press. Here `none` means an empty press, and a machine that isn't listed has both empty.

    machine,left_applicator,right_applicator
    1,ring,spade
    2,none,pin

You can give either file or both.

    tmp/main example/reels.csv example/orders.csv --machines 2 --crib example/crib.csv --fitted example/fitted.csv

With a crib, the plan never has more of an applicator fitted at once than you own. A machine takes the batch with the fewest changes that the crib has applicators for. If there's none, it returns its own and waits. A batch that needs more than you own isn't made, and its wires are listed as not supplied.

Starting with an applicator on takes no time and isn't shown, and the machine treats it as one that it fitted itself. The crib file has to count these applicators too, and the run is refused if more of one are on than it lists.

## Options and exit codes

| Option | Default | What it sets |
|-|-|-|
| `--crib` | no limit | The file of the applicators that you own |
| `--fitted` | all empty | The file of what's on the presses as the shift begins |
| `--machines` | 3 | How many machines run side by side |
| `--lead-in` | 150 | The millimeters fed each time that a reel is pulled |
| `--feed-speed` | 2000 | The millimeters fed each second |
| `--cut-time` | 500ms | The time to cut and crimp a wire once it's fed |
| `--reel-change` | 45s | The time to pull a reel |
| `--applicator-change` | 2m | The time to change one applicator |

An option that's given twice is refused, even with the same value.

The tool exits with 0 if every wire was cut, 1 if some weren't supplied, 2 for a bad file or option, and 3 if the report couldn't be written. A closed pipe, as after `| head`, ends it with 141.

## More about the files

In the orders, the applicator `none` means a bare end, for which the machine changes nothing. In the orders and the reels, a gauge such as `1.0` or `0.50` is read as `1` or `0.5`.

The orders may have a `quantity` column. A row then counts as that many copies of itself, one after another, and the file may order 1,000,000 wires in all. Any other heading that reads `quantity` or `qty` with capitals and invisible characters disregarded, such as `Quantity`, is refused. Any other spelling, such as `Qty.` or `count`, is ignored, so each row is then one wire.

A length, a quantity or a count that's too large for 64 bits is refused with the message "must be a whole number".

In all four files, a row whose cells are all empty or only spaces of any kind is skipped, wherever it is and however many cells it has. The header is the first row that's left.

A cell in quotes, such as a note, may have several lines. But two ditto marks (`"`) would make one such note of the rows between them. So in all four files, a row that runs over several lines is refused if two of those lines each have at least as many commas as separate the headings. Commas inside quotes count, and the message gives the line where the row starts. That protects a file in which every row was typed with all its cells. A ditto mark on a row that was left short can still swallow the next row.

NOTES.md has the finer rules.

## How long it takes

These times are from a computer with four cores.

- A million wires take about 3 s and 700 MB. If few of them can be supplied, they take about 4 s and 1 GB.
- With a crib, 50,000 batches of 200 applicator pairs on 20 machines take under a second.
- With a crib, each choice of a batch looks at every pair that's left, so many different pairs are slow. 50,000 different pairs take 8 to 12 s with 450 applicators. With 50,001 applicators, they take from 55 s to about two minutes.

## What's proved

Stet's prover has shown that the statements below hold for every input, and `stet prove` checks them again. They cover the batching, each reel's account and each machine's timeline. Reading the files, the way that the machines fit together in a shift, and the report's text are only tested, as the last two sections say.

**Quantities**
- The rows that were read give as many wires as their quantities add up to. Once a `quantity` column is found, no more than 1,000,000 wires are planned. Finding the column, and that each wire is a copy of its row, are only tested.

**Reels**
- A reel gives a cut exactly when it has the wire's color and gauge, and its remaining length minus the lead-in covers the wire. It's then charged just that length, plus the lead-in if the cut follows a pull. A refused cut changes nothing. The lead-in is the one that the shift was set to.
- A reel's starting length always equals its total of cuts, its total of lead-ins and its remaining length. Nothing that a machine asks of the rack makes a reel longer.

**Batches**
- Batching puts every wire in exactly one batch. A batch holds just the ordered wires of its color, gauge and applicator pair, as often as they were ordered.
- The queue of batches never gives one out twice, and only says that it's empty once it has given out all that can be made. Without a crib, that's all of them, in order.

**The crib**
- The batches that are set aside are just those that need more of an applicator than you own, and the queue gives out none of them. The reason given is the left applicator if there are too few of that, and otherwise the right one.
- The queue only gives a machine a batch if the crib has an applicator for each of its changes, and just those leave the crib. Of such batches, it's the one with the fewest changes, and then the lowest number.
- A machine is only told to wait if batches remain and it can take none. That never happens if its presses are empty and every applicator is back.
- Each applicator that a machine started with or got from the crib has gone back just once, or is still on when its timeline ends. It gives back no others.
- A machine gives back all that it has on before it waits for applicators. One that comes off in a change only goes back once that change has ended, by that machine's clock.

**What's still on the presses**
- What's taken from a fitted file has only machines that you have and, with a crib, no more of an applicator than the crib lists.
- The queue's crib starts with what you own, less what it's told is already on the presses.
- Every machine that starts with an applicator on is run, however few batches there are.
- The first change at a press is from the applicator that its machine started with, or is a fit if the press was empty, unless the machine has returned that applicator by then.

**Each machine's timeline**
- It shows just the batches that the queue gave that machine. The machine only stops when the queue is empty.
- It has each wire of those batches once and in order, as cut or as skipped, and no other wire.
- Its cuts and lead-ins are exactly those that the rack charged that machine for: the same reels, wires and lengths.
- It skips a wire only if every reel of the wire's color and gauge has refused it. A reel refuses only what it can't cover.
- A wire is only cut with its applicator on at each end that isn't bare, going by what the machine started with and the changes and returns since.
- Each change or return takes off just what was on that press. A change puts on a different applicator, and is never to or from `none`.

**The command**
- Once its options are accepted, it only exits with 0 or 1 after planning the shift and writing the report without an error. The code is then 0 if no timeline skips a wire and no batch was set aside, and otherwise 1. That a bad option exits with 2 is only tested.
- Reading the files, planning and writing the report use neither the time of day nor random numbers.

## Where the proofs stop

It's only tested that a good file is accepted and read correctly, that a bad one is refused, and that the shift is planned with the files and options that you gave.

The proofs follow one machine, and one call of a reel or of the queue, at a time. It isn't proved that all the machines share one queue and one rack, filled from your files, or that the report's reels are that rack's. Nor is it proved that the machines act in order of time. So these four facts about a whole shift are only tested:
- Each batch is set aside or is in just one timeline, so each ordered wire is cut or listed once.
- A reel's totals in the report are the sums of its cuts and lead-ins in all the timelines.
- No reel's leftover could supply a wire that was skipped.
- At no moment are more of an applicator fitted than you own.

The proofs end at the timelines, before they're turned into text. So what the report shows is only tested, and that includes its list of wires that weren't supplied. The proofs don't say that a shift finishes, or that it never panics. They take it from Stet that each call of a reel or of the queue is one step.

## What's only tested

`stet test --scripts` runs the tests.

- The four facts above are tested on generated shifts and in the reports of large ones.
- Machines never wait on each other for ever. It's also checked whenever a machine starts to wait that another is still at work, so a mistake there would stop the run with a panic.
- A file with quantities gives the report and exit code of its rows written out, on generated files and on one that orders a million wires.
- Blank rows don't change what's read from any of the four files, and rows that all have their cells are each read or else refuse the file, whatever quotes are in their notes. Both are tested on generated files.
- No invisible character hides a quantity heading, no option can be given twice, and a machine that you don't have is named, even with a million digits.
- Machines that race for one reel never get the same length, and the reels add up at every step.
- A machine pulls a reel and feeds a lead-in from it before it cuts from it.
- A bare end leaves its press as it is, and takes no time.
- A fitted file whose presses are all empty changes neither the report nor the exit code, on generated files. Starting with an applicator on takes no time and isn't shown.
- The choice of reels, the times, the returns, the waits and which waiting machine goes first are compared with a plain model. They don't depend on the order in which tasks run, so the same files and options give the same report.
- Tests also cover the order of the batches, the options and their defaults, reading the files, telling which names and gauges are the same, and writing the report.
- A script audits the report of a shift with 200,000 wires against its files, and one with 50,000 batches on 20 machines against their crib. It also audits that second shift with every applicator on a machine at the start, and one in which 20,000 machines start with one on.
