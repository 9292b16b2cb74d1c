# Notes

## Open questions about the spec
- **Does the lead-in count against every cut, or only the first after a pull?** The spec says "no cut", so it's every cut: a reel's remaining length minus the lead-in has to cover the wire. The lead-in is only *deducted* at a pull, in one step with the first cut. So with a lead-in of 100 mm, a 600 mm reel gives one 500 mm wire, but two of them take 1,200 mm, and leave 100.
- **May two machines draw from one reel at the same time?** The spec has machines want the same reel and never has one wait, so they may. Each feeds its own lead-in. A machine only joins another on a reel if no free reel can supply its wire.
- **Is the applicator pair A/B the same as B/A?** Here it isn't. Each end has its own press and a wire is never turned around, so they make two batches.

## Rules that must always hold
1. No wire is cut from a reel unless what's left on the reel, minus the lead-in, covers it, even when two machines want that reel.
2. Every reel adds up to the millimeter: what it started with is its cuts, plus its lead-ins, plus what's left.
3. Every wire that I ordered is in exactly one batch, and that batch has the wire's color, gauge and applicator pair.
4. Every wire that I ordered is either cut once or listed as not supplied, and it's only listed if no reel could supply it.
5. A wire is cut from a reel of its own color and gauge, on a machine that has its applicators fitted.
6. The same files and options always give the same report.
