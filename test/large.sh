#!/bin/sh
# Runs shifts far larger than a real day's, and audits each report from its text alone.
set -eu

lead_in=150

# Takes the numbers of wires, reels, colors and machines, and each reel's length.
check_shift() {
  awk -v reels="$2" -v colors="$3" -v size="$5" 'BEGIN {
    print "reel,color,gauge,length_mm"
    for (i = 0; i < reels; i++) print "R" i ",c" i % colors ",0.5," size
  }' > reels.csv

  awk -v wires="$1" -v colors="$3" 'BEGIN {
    print "order,color,gauge,length_mm,left_applicator,right_applicator"
    for (i = 0; i < wires; i++)
      print "H" int(i / 100) ",c" i % colors ",0.5," 100 + i * 7919 % 2901 ",A" i % 7 ",A" i % 3
  }' > orders.csv

  # Each rack is too small for its orders, so the exit code is 1.
  code=0
  timeout 50 "$PROGRAM" reels.csv orders.csv --machines "$4" --lead-in $lead_in > report || code=$?
  [ $code = 1 ] || { echo "$*: expected exit code 1, but got $code"; exit 1; }

  awk -v wires="$1" -v reels="$2" -v size="$5" -v lead_in=$lead_in '
    function refuse(why) { print why ": " $0; failed = 1; exit 1 }
    /^[A-Z]/ { section = $1; next }
    section == "Machine" && ($2 == "cut" || $2 == "skip") {
      if (seen[$3 $4]++) refuse("a wire is there twice")
      handled++
      if ($2 == "cut") cuts[$8] += $5; else skipped++
    }
    section == "Machine" && $2 == "feed" { lead_ins[$9] += $6 }
    section == "Reels" && $1 ~ /^R/ {
      if ($4 != size || $5 != cuts[$1] + 0 || $6 != lead_ins[$1] + 0) refuse("not as the timelines say")
      if ($7 < 0 || $4 != $5 + $6 + $7) refuse("a reel does not add up")
      if ($7 > longest[$2]) longest[$2] = $7
      counted++
    }
    section == "Not" && $2 ~ /^#/ {
      if (longest[$3] - lead_in >= $5) refuse("a reel could supply this")
      listed++
    }
    END {
      if (!failed && (handled != wires || counted != reels || listed != skipped)) refuse("wrong counts")
    }
  ' report
}

check_shift 200000 1000 50 20 280000  # A large shop.
check_shift 20000 2000 1 8 10000      # Many short reels of one wire, so many switches.
check_shift 20000 100 100 2100 280000 # A machine for each batch, and 21 on each reel.
