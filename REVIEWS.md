# Reviews

## 2027-01-07, of b3fa9a8

One small bug was found. No plan broke a rule, and nothing panicked.

### Bug: a row of empty cells above the header refuses the file
**Input.** These reels, which are how a spreadsheet saves a sheet whose first row is blank:

    ,,,
    reel,color,gauge,length_mm
    R1,red,0.5,4000

and these orders, with no options:

    order,color,gauge,length_mm,left_applicator,right_applicator
    d,red,0.5,100,ring,spade

**Right answer.** The wire is cut, and the exit code is 0. NOTES.md says "Empty lines and rows of empty cells are skipped". An empty line in that place is skipped, and so is `,,,` below the header.

**What it did.** It exited with 2, printed no report, and said `reel: there's no column with this name (no field matches '' or '' or '' or some more), on line 1`. The orders, the crib and the fitted file are refused in the same way. A row of empty cells below the header is refused too if it has fewer cells than the header, as `,,` has in the orders.

### For the owner to decide
README.md or NOTES.md allows each of these, so none is counted as a bug. The first two can leave an order short with no warning.
1. **Should an unknown column be mentioned?** A row with 30 under `Qty.`, `Quantity (pcs)` or `count` gives "Cut 1 of 1 wire", and exits with 0.
2. **Should a last line with no line break get a warning?** Orders that end in a quantity of `250`, cut short to `25`, give "Cut 25 of 25 wires", and exit with 0. Cut short in `spade`, they have a machine fit `spa`.
3. **Should `None` be a bare end?** It's an applicator, so the plan spends two minutes fitting it. With a crib that doesn't list it, the wire isn't supplied.
4. **Should a batch be kept for a machine that's set up for it?** With two each of ring and spade, machine 3 starting on ring / spade, and one batch of that pair, machine 1 fits the spares and machine 3 is idle. That takes 4:45 where 0:45 would do. With one of each, a machine 1 that starts on pin / pin returns both pins, which nobody needs.
5. **Should the plan try harder before it lists a wire as not supplied?** In each of these, the rack had enough when the shift began. The rules behind them were settled earlier.
   - Reels of 2,150 and 700 mm, and wires of 500 and 2,000 mm, in those orders: the 2,000 isn't cut, and the short reel is never used.
   - A 1,300 mm reel, wires of 100 and 700 mm in one batch and 200 mm in the next: one machine cuts all three, and two machines cut two.
   - A 2,200 mm reel, and two 1,000 mm wires with different applicators: the second lead-in costs the second wire.
   - A 1,150 mm reel, and two 500 mm wires in one batch: the second isn't cut, as the lead-in is held back again.
6. **Does the time with a very large crib matter?** README.md gives about 5 s for 50,000 different pairs. That took 8 s with 450 applicators in use. It took 69 s on one machine and about 90 s on 20 with 50,001 applicators, one of them in every pair. No real shop is likely to own so many.

### What was tried
- 20,000 random shifts against a separate model written from NOTES.md, with and without a crib, with fitted presses, scarce reels, ties and steps that take no time. Every timeline, reel total, list of unsupplied wires and exit code agreed.
- About 150 odd files and options: byte order marks, line endings, quotes, other encodings, repeated headers and columns, files that are empty, swapped or cut short, Unicode names, forms of numbers and gauges, the largest 64-bit values, and bad machines in the fitted file.
- A link, a pipe and a folder as input, and a full or closed output.
- Large shifts. A million wires took about 1 s, or 14 s when 5,000 reels of one wire ran out. 50,000 remnants took 6 s, 200,000 machines 1.4 s, and 80,000 batches against a crib of 300 applicators 24 s.

## 2027-01-07, second review, of cdbfaaf

The code is the same as in the review above, whose bug is still there. One more bug was found, which is rare but silent. No plan broke a rule, and nothing panicked.

### Bug: an invisible mark in the heading `quantity` loses the quantities
**Input.** These two files, with no options. The last heading ends in U+200E, a left-to-right mark, which can come with pasted text. On the screen it reads `quantity`.

    printf 'reel,color,gauge,length_mm\nR1,red,1,100000\n' > reels.csv
    printf 'order,color,gauge,length_mm,left_applicator,right_applicator,quantity\342\200\216\ndoor,red,1,1000,ring,spade,50\n' > orders.csv

**Right answer.** Exit code 2 with `quantity` in the message, or else all 50 wires. README.md says that any other heading that reads `quantity` or `qty` is refused. It lets other spellings be ignored, but a planner can't see any difference in this one. A zero-width space in that place is refused, and so is this mark in a name or after the heading `color`.

**What it did.** It printed "Cut 1 of 1 wire", gave no warning, and exited with 0. The same happens with U+200E or U+200F before the word, U+202A and U+202C around it, a soft hyphen or a zero-width space inside it, and U+200E after `Qty`.

### For the owner to decide
These aren't counted as bugs. The first can leave an order short with no warning.
1. **Should a cell that swallows a row get a warning?** These hand-typed orders use `"` as a ditto mark. They give "Cut 2 of 2 wires" and exit with 0, and roof is nowhere in the report. By the rules of CSV, the two marks enclose one note of two lines. A single ditto mark is refused.

       order,color,gauge,length_mm,left_applicator,right_applicator,note
       door,red,1,1000,ring,spade,rush
       dash,red,1,900,ring,spade,"
       roof,red,1,800,ring,spade,"

2. **Should an option that's given twice be refused?** `--fitted a.csv --fitted b.csv` uses just b.csv, and doesn't say so. The plan then fits a ring and a spade that a.csv has on already.
3. **Should a line of only spaces be skipped, as an empty one is?** A line with one space or tab, or a row such as ` , , , , , `, refuses the run. The message gives its line.

### What was tried
- 10,000 random shifts against a new model, written from the tickets and NOTES.md, this time comparing the whole report byte for byte. That adds the "Applicator changes" table, the idle headings, the layout and the last line. They had up to 200 rows and 40 machines, with quantities, cribs, fitted presses, shuffled columns and notes of several lines. All agreed.
- Every Unicode character in a color, composed in one file and decomposed in the other, and about 150,000 names made of spaces, accents and digits. Each matched its reel, or was refused as a control character.
- About 150 odd quantities, headings, rows, times and options, and the line that a message gives after blank lines and cells of several lines.
- A file replaced during 100 runs, a file joined to itself, a report as input, one pipe as both files, a slow reader, a limit on the output's size, and signals during a run. No partial report exited with 0 or 1.
- Large inputs, of which none took more than 10 s: a million empty rows, 16,384 columns, 3 million rows (1.9 GB of memory), and a million batches on a million machines (3.9 GB). A million wires in 45,665 batches, with 3,000 reels, a crib and fitted presses, took 2 s on 20 machines, and gave the same report on 1, 2 and 4 cores.
