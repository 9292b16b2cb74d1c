# Notes

## Rules that must always hold
1. No wire is cut from a reel unless what's left on the reel, minus the lead-in, covers it, even when two machines want that reel.
2. Every reel adds up to the millimeter: what it started with is its cuts, plus its lead-ins, plus what's left.
3. Every wire that I ordered is in exactly one batch, and that batch has the wire's color, gauge and applicator pair.
4. Every wire that I ordered is either cut once or listed as not supplied, and it's only listed if no reel could supply it or I own too few of its applicators.
5. A wire is cut from a reel of its own color and gauge, with the right applicator fitted at each end that isn't bare.
6. The same files and options always give the same report.
7. A file with quantities gives just the report and exit code of the same file with its rows written out.
8. No applicator change is ever to or from `none`.
9. With a crib, at no moment are more of an applicator fitted, over all the machines, than I own. It counts from the start of the fit or change that puts it on, or of the shift if it's on by then, until its return or the end of the change that takes it off.
10. Machines never wait on each other for ever.
11. A `--fitted` file whose presses are all empty gives just the report and exit code of a run without one.
12. The first change at any press is from the applicator that `--fitted` gives it, or is a fit if the press is empty, as it also is once that applicator has been returned.
13. In a file in which I typed every row with all its cells, no row vanishes into another row's note.
14. Adding blank rows to any file, above its header or between or after its rows, changes neither the report nor the exit code.

## Other rules

### Reading the files
- One bad row refuses the whole run. A message gives the line as an editor counts it, with the blank rows.
- Columns may come in any order. A column that's used can't be there twice, and any other is ignored, as `quantity` and `Qty` are outside the orders.
- Plain spaces and tabs around a heading are dropped. With any other kind of space around it, or one of Unicode's default-ignorable characters anywhere in it, `quantity` is refused as `Quantity` is.
- A byte order mark is skipped only at the very start of a file, before any blank rows. The last line needs no line break, and a file with only blank rows is refused.
- The header is held to the rule for rows of several lines too, but a blank row is skipped however many lines it has.
- Spaces of any kind around a name are dropped. Inside it, a no-break or other special space counts as a plain one, and an accent is the same whether or not it's stored with its letter. Otherwise names are compared exactly, so `Red` isn't `red`, `None` isn't `none`, and an order `1.0` isn't `1`. A name can't be blank or have control characters.
- A gauge only loses the zeros at its end, and then the point if that's last, if it's the digits 0 to 9 with one point between them. That short form is what's matched, batched, sorted and printed.
- A length, a quantity, a count and a machine are whole numbers, which may be written as `5.0`, but not as `5.000` or left blank. A wire is at least 1 mm long, a machine is from 1 to `--machines`, and the others are from 0 up. A row with a quantity of 0 orders nothing, but its other cells have to be good.
- No reel, applicator in the crib or machine can be listed twice, and the crib can't list `none`, even with a count of 0. Machines may be listed in any order.
- A machine that's listed twice or that I don't have is refused even if its presses are empty, and an applicator that's fitted too often is refused even if no order needs it. The message names the reel, applicator or machine, however long its number is.

### Batches and reels
- Each end has its own press and a wire is never turned around, so `ring / spade`, `spade / ring` and `ring / none` make three batches.
- Batches are numbered in order of left applicator, right applicator, color and gauge. A batch's wires are cut in the file's order.
- A machine pulls the first reel in the file that can supply its wire and that no machine holds, or else the first that can. List remnants first to use them up.
- Two machines may draw from one reel at the same time, and each feeds its own lead-in. The order in which they reach a short reel decides what it covers, so adding a machine can leave a wire unsupplied.
- The lead-in is held back on every cut, but only deducted at a pull. So with a lead-in of 100 mm, a 600 mm reel gives one 500 mm wire, but two of them need 1,200 mm, and leave 100.
- The lead-in and the first wire come off a reel at the moment that it's pulled, before any applicator change. Each later wire comes off as its cut begins.
- A wire that no reel can supply is skipped, which takes no time. The machine keeps its reel and goes on to the next wire.
- A reel goes back at the end of a batch, so the next batch pulls one and feeds a lead-in again, even for the same wire.

### Applicators and time
- Each applicator starts on the press that `--fitted` gives it, or else in the crib. It fits either end, on one press at a time, so `ring / ring` needs two.
- A batch's changes, for a machine, are the ends that aren't bare and don't have the right applicator on, so fitting an empty press is one. They're only made once a reel has been pulled for the batch. An applicator that's left on at a bare end stays out of the crib, and a later change is from that one.
- Whatever happens at one moment goes in order of machine number. So a batch isn't kept for a later machine that has its applicators on. And a machine doesn't see what a higher-numbered one gives back at the moment that it first chooses, so it may return its own applicators just before.
- Times are whole milliseconds, and a feed's time is rounded up.

### With a crib
- A machine can take a batch only if the crib has an applicator now for each change, and one on its own other press doesn't count. Of those with the fewest changes, it takes the lowest number.
- The new applicators leave the crib as the batch is taken. If no reel is pulled for it, they go back unfitted as it ends, and no line shows that. One that's changed goes back when that change ends.
- A machine only returns its applicators, left before right, if batches remain that I can make and it can take none. That goes for every machine that starts with one on, however few batches there are. A return takes no time, and the next applicator on that press is a `fit`.
- A waiting machine chooses again whenever an applicator goes back, even one of its own. A machine's two returns are one step, so nobody chooses between them. Two changes are two steps, even if they take no time.
- A wait that takes time and ends in a batch is one line, `wait for applicators`, at the time when it began. No other wait is shown. A machine that gets no further batch finishes at the time when it began to wait, or is idle if it never had one and returned nothing.
- A batch that needs more of an applicator than I own keeps its number, and counts in the last line. Its wires are listed with `too few of applicator ring`, whatever the reels hold, and that names the left one if both are short.

### The report
- Only as many machines as there are batches get a heading of their own, even if they're idle. Of the rest, so does one that takes a batch or returns an applicator, and each run of idle ones shares a heading, as in "Machines 4 to 9".
- "Applicator changes" is sorted by time, and then by machine, and has no returns. "Reels" has every reel, in the file's order.
- "Not supplied" is sorted by the order's name, byte by byte, and then by the wire's number. A wire is "not in the rack" unless some reel, even an empty one, has both its color and its gauge.
