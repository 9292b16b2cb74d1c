#!/bin/sh
# Runs shifts far larger than a real day's, and audits each report from its text and the files.
set -eu

lead_in=150
fitted_header=machine,left_applicator,right_applicator
echo $fitted_header > fitted.csv

# Follows each machine's timeline, and holds every wire in it against its row in the files. Takes
# the number of machines, all of which have to get a heading.
audit_wires() {
  awk -v machines="$1" '
    function refuse(why) { print why ": " $0; failed = 1; exit 1 }
    function suits(end, applicator) { return applicator == "none" || fitted[end] == applicator }
    FILENAME != "report" && FNR == 1 { next }
    FILENAME == "reels.csv" { split($0, cell, ","); reel_color[cell[1]] = cell[2]; next }
    FILENAME == "fitted.csv" {
      gsub(/none/, ""); split($0, cell, ","); left[cell[1]] = cell[2]; right[cell[1]] = cell[3]
      next
    }
    FILENAME == "orders.csv" {
      split($0, cell, ",")
      wire = cell[1] "#" (++numbers[cell[1]]) ","
      color[wire] = cell[2]; length_of[wire] = cell[4]; tooling[wire] = cell[5] "/" cell[6]
      kind = cell[2] " " tooling[wire]
      if (!kinds[kind]++) batches++
      next
    }
    /^[A-Z]/ { section = $1 }
    $1 == "Machine" { worked++; fitted["left"] = left[$2]; fitted["right"] = right[$2]; next }
    section != "Machine" { next }
    $2 == "take" {
      batch = $8 " " $11 "/" $13
      if (is_taken[batch]++) refuse("a batch is taken twice")
      taken++; fed = ""
    }
    $2 == "fit" || $2 == "change" {
      if (fitted[$3] != ($2 == "fit" ? "" : $6)) refuse("that applicator was not on")
      if ($NF == "none") refuse("a bare end needs no applicator")
      fitted[$3] = $NF
    }
    $2 == "return" {
      if (fitted[$3] != $5) refuse("that applicator was not on")
      fitted[$3] = ""
    }
    $2 == "feed" { fed = $9 }
    $2 == "cut" || $2 == "skip" {
      wire = $3 $4
      if ($5 != length_of[wire] || color[wire] " " tooling[wire] != batch) refuse("not as ordered")
    }
    $2 == "cut" {
      split(tooling[wire], needed, "/")
      if (!suits("left", needed[1]) || !suits("right", needed[2])) refuse("the wrong applicators")
      if ($8 != fed || reel_color[$8] != color[wire]) refuse("the wrong reel")
    }
    END { if (!failed && (worked != machines || taken != batches)) refuse("wrong counts") }
  ' reels.csv fitted.csv orders.csv report
}

# Takes the numbers of wires, reels, colors and machines, and each reel's length.
check_shift() {
  awk -v reels="$2" -v colors="$3" -v size="$5" 'BEGIN {
    print "reel,color,gauge,length_mm"
    for (i = 0; i < reels; i++) print "R" i ",c" i % colors ",0.5," size
  }' > reels.csv

  awk -v wires="$1" -v colors="$3" 'function applicator(n) { return n ? "A" n : "none" } BEGIN {
    print "order,color,gauge,length_mm,left_applicator,right_applicator"
    for (i = 0; i < wires; i++)
      print "H" int(i / 100) ",c" i % colors ",0.5," 100 + i * 7919 % 2901 "," \
        applicator(i % 7) "," applicator(i % 3)
  }' > orders.csv

  # Each rack is too small for its orders, so the exit code is 1.
  code=0
  timeout 50 "$PROGRAM" reels.csv orders.csv --machines "$4" --lead-in $lead_in > report || code=$?
  [ $code = 1 ] || { echo "$*: expected exit code 1, but got $code"; exit 1; }

  # A second run gives the same report.
  timeout 50 "$PROGRAM" reels.csv orders.csv --machines "$4" --lead-in $lead_in | cmp - report

  audit_wires "$4"
  awk -v wires="$1" -v reels="$2" -v size="$5" -v lead_in=$lead_in '
    function refuse(why) { print why ": " $0; failed = 1; exit 1 }
    /^[A-Z]/ { section = $1; next }
    section == "Machine" && ($2 == "cut" || $2 == "skip") {
      if (seen[$3 $4]++) refuse("a wire is there twice")
      handled++
      if ($2 == "cut") cuts[$8] += $5; else skipped++
    }
    section == "Machine" && $2 == "feed" { lead_ins[$9] += $6 }
    section == "Reels" && $1 ~ /^R/ {
      if ($4 != size || $5 != cuts[$1] + 0 || $6 != lead_ins[$1] + 0) refuse("not as the timelines say")
      if ($7 < 0 || $4 != $5 + $6 + $7) refuse("a reel does not add up")
      if ($7 > longest[$2]) longest[$2] = $7
      counted++
    }
    section == "Not" && $2 ~ /^#/ {
      if (longest[$3] - lead_in >= $5) refuse("a reel could supply this")
      listed++
    }
    END {
      if (!failed && (handled != wires || counted != reels || listed != skipped)) refuse("wrong counts")
    }
  ' report
}

check_shift 200000 1000 50 20 280000  # A large shop.
check_shift 20000 2000 1 8 10000      # Many short reels of one wire, so many switches.
check_shift 20000 100 100 2100 280000 # A machine for each batch, and 21 on each reel.

# Holds the applicators that the timelines show against the crib, at every moment of the shift.
audit_crib() {
  awk '
    function ms(time, part) {
      split(time, part, /[:.]/)
      return ((part[1] * 60 + part[2]) * 60 + part[3]) * 1000 + part[4]
    }
    $2 == "fit" || $2 == "change" { printf "%.0f 1 %s\n", ms($1), $NF }
    $2 == "change" { printf "%.0f -1 %s\n", ms($1) + 120000, $6 }
    $2 == "return" { printf "%.0f -1 %s\n", ms($1), $5 }
  ' report | sort -k1,1n -k2,2n | awk '
    FILENAME == "crib.csv" { split($0, cell, ","); owned[cell[1]] = cell[2]; next }
    FILENAME == "fitted.csv" { split($0, cell, ","); fitted[cell[2]]++; fitted[cell[3]]++; next }
    (fitted[$3] += $2) > owned[$3] + 0 { print "more are fitted than are owned: " $0; exit 1 }
  ' crib.csv fitted.csv -
}

# 50,000 batches of 200 applicator pairs on 20 machines, with two of each applicator. Takes how many
# of the 250 colors are in the rack, the exit code and any more options.
check_crib() {
  options="--crib crib.csv --machines 20 ${3-}"
  awk -v colors="$1" 'BEGIN {
    print "reel,color,gauge,length_mm" > "reels.csv"
    for (i = 0; i < colors; i++) print "R" i ",c" i ",0.5,900000" > "reels.csv"
    print "applicator,count" > "crib.csv"
    for (i = 0; i < 20; i++) print "A" i ",2" > "crib.csv"
    print "order,color,gauge,length_mm,left_applicator,right_applicator"
    for (i = 0; i < 50000; i++)
      print "H" int(i / 100) ",c" int(i / 200) ",0.5," 100 + i * 7919 % 2901 ",A" i % 20 "," \
        (i % 200 < 20 ? "none" : "A" int(i % 200 / 20))
  }' > orders.csv

  code=0
  timeout 20 "$PROGRAM" reels.csv orders.csv $options > report || code=$?
  [ $code = "$2" ] || { echo "$*: expected exit code $2, but got $code"; exit 1; }
  timeout 20 "$PROGRAM" reels.csv orders.csv $options | cmp - report

  audit_wires 20
  audit_crib
  grep -q 'wait for applicators' report
  tail -n 1 report | tr -d , | grep -q "^Cut $(($1 * 200)) of 50000 wires in 50000 batches"
}

check_crib 250 0
check_crib 5 1 # Most batches pull no reel, and give their applicators back unfitted.

# The shift begins with every applicator on a machine, and none in the crib.
awk -v header=$fitted_header 'BEGIN {
  print header
  for (i = 20; i > 0; i--) print i ",A" i % 20 ",A" i * 7 % 20
}' > fitted.csv
check_crib 250 0 '--fitted fitted.csv'

# There's one batch, and only the last of 20,000 machines has its applicator. All the others return
# what they have on.
awk -v header=$fitted_header 'BEGIN {
  print header
  for (i = 20000; i > 0; i--) print i ",A" i ",none"
  print "applicator,count" > "crib.csv"
  for (i = 20000; i > 0; i--) print "A" i ",1" > "crib.csv"
}' > fitted.csv
printf 'order,color,gauge,length_mm,left_applicator,right_applicator\n' > orders.csv
echo H1,c0,0.5,900,A20000,none >> orders.csv
timeout 20 "$PROGRAM" reels.csv orders.csv --crib crib.csv --fitted fitted.csv --machines 20000 \
  > report
audit_wires 20000
audit_crib
[ "$(grep -c 'return left' report)" = 19999 ]

# The most wires that quantities may order give the report of their rows written out.
header=order,color,gauge,length_mm,left_applicator,right_applicator
printf 'reel,color,gauge,length_mm\nR1,red,0.5,900000000\n' > reels.csv
printf '%s,quantity\ndoor,red,0.5,700,A,B,600000\ndoor,red,0.5,400,A,C,400000\n' $header > orders.csv
awk -F, -v OFS=, '{ for (i = 0; i < (NR == 1 ? 1 : $7); i++) print $1, $2, $3, $4, $5, $6 }' \
  orders.csv > written_out.csv
timeout 50 "$PROGRAM" reels.csv orders.csv > report
timeout 50 "$PROGRAM" reels.csv written_out.csv | cmp - report
tail -n 1 report | grep -q '^Cut 1,000,000 of 1,000,000 wires'

# A file without quantities may order more.
echo dash,red,0.5,400,A,C >> written_out.csv
timeout 50 "$PROGRAM" reels.csv written_out.csv > report
tail -n 1 report | grep -q '^Cut 1,000,001 of 1,000,001 wires'

# A million blank rows, and a note of a million lines, change nothing.
printf '%s,note\ndoor,red,0.5,700,A,B,\n' $header > orders.csv
"$PROGRAM" reels.csv orders.csv > report
awk -v header=$header 'BEGIN {
  for (i = 0; i < 500000; i++) print ",, ,"
  print header ",note\ndoor,red,0.5,700,A,B,\""
  for (i = 0; i < 1000000; i++) print "a, b"
  print "\""
  for (i = 0; i < 500000; i++) print " "
}' > orders.csv
timeout 20 "$PROGRAM" reels.csv orders.csv | cmp - report

# A machine whose number has a million digits is named in full.
awk 'BEGIN { for (i = 0; i < 100000; i++) printf "1234567890" }' > number
{ echo $fitted_header; cat number; echo ,A,B; } > fitted.csv
code=0
timeout 20 "$PROGRAM" reels.csv orders.csv --fitted fitted.csv > report 2> err || code=$?
[ $code = 2 ] || { echo "a long machine number: expected exit code 2, but got $code"; exit 1; }
tr -cd 0-9 < err | head -c 1000000 | cmp - number
