# Notes

## Rules that must always hold
1. No wire is cut from a reel unless what's left on the reel, minus the lead-in, covers it, even when two machines want that reel.
2. Every reel adds up to the millimeter: what it started with is its cuts, plus its lead-ins, plus what's left.
3. Every wire that I ordered is in exactly one batch, and that batch has the wire's color, gauge and applicator pair.
4. Every wire that I ordered is either cut once or listed as not supplied, and it's only listed if no reel could supply it or I own too few of its applicators.
5. A wire is cut from a reel of its own color and gauge, with the right applicator fitted at each end that isn't bare.
6. The same files and options always give the same report.
7. A file with quantities gives just the report and exit code of the same file with its rows written out.
8. No applicator change is ever to or from `none`.
9. With a crib, at no moment are more of an applicator fitted, over all the machines, than I own. It counts from the start of the fit or change that puts it on, or of the shift if it's on by then, until its return or the end of the change that takes it off.
10. Machines never wait on each other for ever.
11. A `--fitted` file whose presses are all empty gives just the report and exit code of a run without one.
12. The first change at any press is from the applicator that `--fitted` gives it, or is a fit if the press is empty, as it also is once that applicator has been returned.
13. In a file in which I typed every row with all its cells, no row vanishes into another row's note.
14. Adding blank rows to any file, above its header or between or after its rows, changes neither the report nor the exit code.

## Other rules
- Spaces of any kind around a name are dropped. Inside it, a no-break or other special space counts as a plain one, and an accent is the same whether or not it's stored with its letter. Otherwise names are compared exactly, so `Red` isn't `red`, and an order `1.0` isn't `1`. A name can't be blank or have control characters.
- In the reels and the orders, a gauge made only of the digits 0 to 9, with one point between them, loses the zeros at its end, and then the point if that's last. That short form is what's matched, batched, sorted and printed. Other gauges stay as written, such as `10`, `00`, `.50` and `1.0 mm2`.
- Columns may come in any order, and others are ignored, even if two have the same name. A column that's used can't be there twice. Only the orders have quantities, so such columns are ignored in the other files.
- A quantity is written as a length may be. A blank, negative or fractional one refuses the run, and the message gives its line. A row of 0 orders nothing, but its other cells must still be good.
- Plain spaces and tabs around a heading are dropped. With any other kind of space around it, or one of Unicode's default-ignorable characters anywhere in it, `quantity` is refused as `Quantity` is. A byte order mark is skipped only at the very start of a file, before any blank rows.
- A wire is at least 1 mm long, and a reel may be empty. No two reels have the same name. A length may be written as `5.0`, but not as `5.000`. One bad row refuses the whole run.
- The header is held to the rule for rows of several lines too, but a blank row is skipped however many lines it has. A file with only blank rows is refused.
- A message gives the line as an editor counts it, with the blank rows.
- A file's last line needs no line break, so a file that was cut short inside its last cell is read as it stands.
- The applicator pair A/B isn't B/A. Each end has its own press and a wire is never turned around, so they make two batches.
- Batches are numbered in order of left applicator, right applicator, color and gauge. Without a crib, a machine takes the next one, even if a later one would fit its applicators. A batch's wires are cut in the file's order.
- When machines are ready at the same moment, the one with the lower number goes first.
- A machine pulls the first reel in the file that can supply its wire and that no machine holds, or else the first that can. List remnants first to use them up.
- Two machines may draw from one reel at the same time, and each feeds its own lead-in. The order in which they reach a short reel decides what it covers, so adding a machine can leave a wire unsupplied.
- The lead-in is held back on every cut, but only deducted at a pull. So with a lead-in of 100 mm, a 600 mm reel gives one 500 mm wire, but two of them need 1,200 mm, and leave 100.
- A wire that no reel can supply is skipped, which takes no time. The machine keeps its reel and goes on to the next wire.
- A reel goes back at the end of a batch, so the next batch pulls one and feeds a lead-in again, even for the same wire.
- The lead-in and the first wire come off a reel at the moment that it's pulled, before any applicator change. Each later wire comes off as its cut begins.
- Machines start with no applicators but those in `--fitted`, and fitting one to an empty press counts as a change. Only an end that differs is changed, and only once a reel has been pulled for the batch. Without a crib, there are enough applicators for every machine.
- `none`, spelled just so, is a bare end. The machine leaves that press as it is, empty or fitted, which takes no time and isn't shown. A later change is from the applicator that's really on. Batches still go by the pair as written, so `ring / none` is its own batch.
- Times are whole milliseconds, and a feed's time is rounded up.
- "Not supplied" is sorted by the order's name, byte by byte, and then by the wire's number. A wire is "not in the rack" unless some reel, even an empty one, has both its color and its gauge.
- "Applicator changes" is sorted by time, and then by machine. "Reels" has every reel, in the file's order.
- Only as many machines as there are batches get a heading of their own, even if they're idle. Of the rest, so does one that takes a batch or returns an applicator, and each run of idle ones shares a heading, as in "Machines 4 to 9".

With a crib:
- A count is a whole number from 0 up, written as a length may be. Listing `none`, even with a count of 0, or an applicator twice refuses the run, and the message names it.
- All applicators start in the crib, but for those in `--fitted`. Each fits either end, on one press at a time, so `ring / ring` needs two.
- No machine takes a batch that needs more of an applicator than I own. It keeps its number and counts in the last line. Its wires are "Not supplied" with `too few of applicator ring`, whatever the reels hold, and that names the left one if both are short.
- A batch's changes, for a machine, are the ends that aren't bare and don't have the right applicator on. The machine can take it only if the crib has an applicator now for each of them, and one on its own other press doesn't count. Of those batches it takes the one with the fewest changes, and then the lowest number.
- The new applicators leave the crib as the batch is taken. If no reel is pulled for it, they go back unfitted as it ends, and no line shows that. One that's changed goes back when that change ends, and one left on at a bare end stays out.
- If batches remain that I can make, but a machine can take none, it returns what it has fitted, left before right, and waits. A return takes no time and isn't under "Applicator changes", and the next applicator on that press is a `fit`. When no batch remains, a machine finishes and returns nothing.
- A waiting machine chooses again whenever an applicator goes back, even one of its own. A machine's two returns are one step, so nobody chooses between them. Two changes are two steps, even if they take no time.
- Whatever happens at one moment goes in order of machine number. So a machine doesn't see what a higher-numbered one gives back at the moment that it first chooses, and may return its own applicators just before.
- A wait that takes time and ends in a batch is one line, `wait for applicators`, at the time when it began. No other wait is shown. A machine that gets no further batch finishes at the time when it began to wait, or is idle if it never had one and returned nothing.

With `--fitted`:
- A machine is a whole number from 1 to `--machines`, written as a length may be, so `1.0` is `1`. Rows may come in any order. A blank cell refuses the run. So does a machine that's listed twice or that I don't have, such as 0, even if its presses are empty, and the message gives its number, however long.
- `none`, spelled just so, is an empty press, and a machine that isn't listed has two.
- Starting with an applicator on takes no time, and isn't shown anywhere. From then on it's treated as one that the machine fitted itself.
- With a crib, what's on the presses is part of what I own. If that's more of an applicator than the crib lists, the run is refused, even if no order needs it, and the message names it.
- Machines still choose in order of number, so a batch isn't kept for a later machine that has its applicators on. But with a crib, any machine that has one on may have to take a batch or return it, however few batches there are.
