#!/bin/sh
# Runs the built tool on inputs far larger than a real day's. The shifts with many wires, reels,
# applicators or machines are audited from the report's text and the files. The last three checks
# try the largest quantities, a million blank rows and lines of a note, and a huge machine number.
#
# Each check runs in an empty folder of its own, and writes every file that it uses. The list of
# checks is at the end.
set -eu
. "$(dirname "$0")/helpers.sh"

reel_header=reel,color,gauge,length_mm
order_header=order,color,gauge,length_mm,left_applicator,right_applicator
crib_header=applicator,count
fitted_header=machine,left_applicator,right_applicator

lead_in=150
change_ms=120000 # How long an applicator change takes by default, which is two minutes.

# Runs the tool on reels.csv and orders.csv, and leaves its report in the file out. Takes the most
# seconds that it may take, the exit code that it has to give, and any options.
plan() {
  seconds=$1 exit_code=$2
  shift 2
  expect_exit "$exit_code" timeout "$seconds" "$PROGRAM" reels.csv orders.csv "$@"
}

# Plans again, and checks that the report is the same as the last one.
expect_same_plan() {
  mv out earlier
  plan "$@"
  cmp earlier out
}

# Follows each machine's timeline, and holds every wire in it against its row in the files. Takes
# the number of machines, all of which have to get a heading, and the fitted file if there was one.
audit_wires() {
  awk -v machines="$1" -v fitted_file="${2-}" '
    function refuse(why) { print why ": " $0; failed = 1; exit 1 }
    function suits(end, applicator) { return applicator == "none" || fitted[end] == applicator }
    FILENAME != "out" && FNR == 1 { next }
    FILENAME == "reels.csv" { split($0, cell, ","); reel_color[cell[1]] = cell[2]; next }
    FILENAME == fitted_file {
      gsub(/none/, ""); split($0, cell, ","); left[cell[1]] = cell[2]; right[cell[1]] = cell[3]
      next
    }
    FILENAME == "orders.csv" {
      split($0, cell, ",")
      wire = cell[1] "#" (++numbers[cell[1]]) ","
      color[wire] = cell[2]; length_of[wire] = cell[4]; tooling[wire] = cell[5] "/" cell[6]
      kind = cell[2] " " tooling[wire]
      if (!kinds[kind]++) batches++
      next
    }
    /^[A-Z]/ { section = $1 }
    $1 == "Machine" { worked++; fitted["left"] = left[$2]; fitted["right"] = right[$2]; next }
    section != "Machine" { next }
    $2 == "take" {
      batch = $8 " " $11 "/" $13
      if (is_taken[batch]++) refuse("a batch is taken twice")
      taken++; fed = ""
    }
    $2 == "fit" || $2 == "change" {
      if (fitted[$3] != ($2 == "fit" ? "" : $6)) refuse("that applicator was not on")
      if ($NF == "none") refuse("a bare end needs no applicator")
      fitted[$3] = $NF
    }
    $2 == "return" {
      if (fitted[$3] != $5) refuse("that applicator was not on")
      fitted[$3] = ""
    }
    $2 == "feed" { fed = $9 }
    $2 == "cut" || $2 == "skip" {
      wire = $3 $4
      if ($5 != length_of[wire] || color[wire] " " tooling[wire] != batch) refuse("not as ordered")
    }
    $2 == "cut" {
      split(tooling[wire], needed, "/")
      if (!suits("left", needed[1]) || !suits("right", needed[2])) refuse("the wrong applicators")
      if ($8 != fed || reel_color[$8] != color[wire]) refuse("the wrong reel")
    }
    END { if (!failed && (worked != machines || taken != batches)) refuse("wrong counts") }
  ' reels.csv ${2-} orders.csv out
}

# Holds the report's reels and unsupplied wires against its timelines. Takes the numbers of wires
# and of reels, and each reel's length.
audit_reels() {
  awk -v wires="$1" -v reels="$2" -v size="$3" -v lead_in=$lead_in '
    function refuse(why) { print why ": " $0; failed = 1; exit 1 }
    /^[A-Z]/ { section = $1; next }
    section == "Machine" && ($2 == "cut" || $2 == "skip") {
      if (seen[$3 $4]++) refuse("a wire is there twice")
      handled++
      if ($2 == "cut") cuts[$8] += $5; else skipped++
    }
    section == "Machine" && $2 == "feed" { lead_ins[$9] += $6 }
    section == "Reels" && $1 ~ /^R/ {
      if ($4 != size || $5 != cuts[$1] + 0 || $6 != lead_ins[$1] + 0) refuse("not as the timelines say")
      if ($7 < 0 || $4 != $5 + $6 + $7) refuse("a reel does not add up")
      if ($7 > longest[$2]) longest[$2] = $7
      counted++
    }
    section == "Not" && $2 ~ /^#/ {
      if (longest[$3] - lead_in >= $5) refuse("a reel could supply this")
      listed++
    }
    END {
      if (!failed && (handled != wires || counted != reels || listed != skipped)) refuse("wrong counts")
    }
  ' out
}

# Holds the applicators that the timelines show against crib.csv, at every moment of the shift.
# Takes the fitted file if there was one. An applicator that's changed counts until the change ends.
audit_crib() {
  awk -v change_ms=$change_ms '
    function ms(time, part) {
      split(time, part, /[:.]/)
      return ((part[1] * 60 + part[2]) * 60 + part[3]) * 1000 + part[4]
    }
    $2 == "fit" || $2 == "change" { printf "%.0f 1 %s\n", ms($1), $NF }
    $2 == "change" { printf "%.0f -1 %s\n", ms($1) + change_ms, $6 }
    $2 == "return" { printf "%.0f -1 %s\n", ms($1), $5 }
  ' out | sort -k1,1n -k2,2n > steps

  awk -v fitted_file="${1-}" '
    FILENAME == "crib.csv" { split($0, cell, ","); owned[cell[1]] = cell[2]; next }
    FILENAME == fitted_file { split($0, cell, ","); fitted[cell[2]]++; fitted[cell[3]]++; next }
    (fitted[$3] += $2) > owned[$3] + 0 { print "more are fitted than are owned: " $0; exit 1 }
  ' crib.csv ${1-} steps
}

# Takes the numbers of reels and of colors, and each reel's length. The colors are c0, c1 and so on.
write_reels() {
  awk -v header=$reel_header -v reels="$1" -v colors="$2" -v size="$3" 'BEGIN {
    print header
    for (i = 0; i < reels; i++) print "R" i ",c" i % colors ",0.5," size
  }' > reels.csv
}

# Takes the numbers of wires, reels, colors and machines, and each reel's length.
check_shift() {
  write_reels "$2" "$3" "$5"
  awk -v header=$order_header -v wires="$1" -v colors="$3" '
    function applicator(n) { return n ? "A" n : "none" }
    BEGIN {
      print header
      for (i = 0; i < wires; i++)
        print "H" int(i / 100) ",c" i % colors ",0.5," 100 + i * 7919 % 2901 "," \
          applicator(i % 7) "," applicator(i % 3)
    }
  ' > orders.csv

  # Each rack is too small for its orders, so the exit code is 1.
  plan 50 1 --machines "$4" --lead-in $lead_in
  expect_same_plan 50 1 --machines "$4" --lead-in $lead_in
  audit_wires "$4"
  audit_reels "$1" "$2" "$5"
}

# 50,000 batches of 200 applicator pairs on 20 machines, with two of each applicator. Takes how many
# of the 250 colors are in the rack, the exit code, and a fitted file if there is one.
check_crib() {
  write_reels "$1" "$1" 900000
  awk -v header=$crib_header 'BEGIN {
    print header
    for (i = 0; i < 20; i++) print "A" i ",2"
  }' > crib.csv

  awk -v header=$order_header 'BEGIN {
    print header
    for (i = 0; i < 50000; i++)
      print "H" int(i / 100) ",c" int(i / 200) ",0.5," 100 + i * 7919 % 2901 ",A" i % 20 "," \
        (i % 200 < 20 ? "none" : "A" int(i % 200 / 20))
  }' > orders.csv

  options="--crib crib.csv --machines 20 ${3:+--fitted $3}"
  plan 20 "$2" $options
  expect_same_plan 20 "$2" $options
  audit_wires 20 ${3-}
  audit_crib ${3-}
  grep -q 'wait for applicators' out
  tail -n 1 out | tr -d , | grep -q "^Cut $(($1 * 200)) of 50000 wires in 50000 batches"
}

# That shift begins with every applicator on a machine, and none in the crib.
check_all_fitted() {
  awk -v header=$fitted_header 'BEGIN {
    print header
    for (i = 20; i > 0; i--) print i ",A" i % 20 ",A" i * 7 % 20
  }' > fitted.csv

  check_crib 250 0 fitted.csv
}

# There's one batch, and only the last of 20,000 machines has its applicator. All the others return
# what they have on.
check_many_machines() {
  write_reels 250 250 900000
  printf '%s\nH1,c0,0.5,900,A20000,none\n' $order_header > orders.csv
  { echo $crib_header; seq 20000 -1 1 | sed 's/.*/A&,1/'; } > crib.csv
  { echo $fitted_header; seq 20000 -1 1 | sed 's/.*/&,A&,none/'; } > fitted.csv

  plan 20 0 --crib crib.csv --fitted fitted.csv --machines 20000
  audit_wires 20000 fitted.csv
  audit_crib fitted.csv
  [ "$(grep -c 'return left' out)" = 19999 ]
}

# The most wires that quantities may order give the report of their rows written out.
check_quantities() {
  write_reels 1 1 900000000
  printf '%s,quantity\ndoor,c0,0.5,700,A,B,600000\ndoor,c0,0.5,400,A,C,400000\n' $order_header \
    > orders.csv
  plan 50 0
  tail -n 1 out | grep -q '^Cut 1,000,000 of 1,000,000 wires'

  mv orders.csv counted.csv
  awk -F, -v OFS=, '{ for (i = 0; i < (NR == 1 ? 1 : $7); i++) print $1, $2, $3, $4, $5, $6 }' \
    counted.csv > orders.csv
  expect_same_plan 50 0

  # A file without quantities may order more.
  echo dash,c0,0.5,400,A,C >> orders.csv
  plan 50 0
  tail -n 1 out | grep -q '^Cut 1,000,001 of 1,000,001 wires'
}

# A million blank rows, and a note of a million lines, change nothing.
check_blank_rows() {
  write_reels 1 1 900000000
  printf '%s,note\ndoor,c0,0.5,700,A,B,\n' $order_header > orders.csv
  plan 20 0

  awk -v header=$order_header 'BEGIN {
    for (i = 0; i < 500000; i++) print ",, ,"
    print header ",note\ndoor,c0,0.5,700,A,B,\""
    for (i = 0; i < 1000000; i++) print "a, b"
    print "\""
    for (i = 0; i < 500000; i++) print " "
  }' > orders.csv
  expect_same_plan 20 0
}

# A machine whose number has a million digits is named in full.
check_long_machine_number() {
  write_reels 1 1 900000000
  echo $order_header > orders.csv
  awk 'BEGIN { for (i = 0; i < 100000; i++) printf "1234567890" }' > number
  { echo $fitted_header; cat number; echo ,A,B; } > fitted.csv
  plan 20 2 --fitted fitted.csv
  tr -cd 0-9 < err | head -c 1000000 | cmp - number
}

# Names a check, and runs it in a folder of its own.
run() {
  echo "$*"
  mkdir check
  (cd check; "$@")
  rm -r check
}

run check_shift 200000 1000 50 20 280000  # A large shop.
run check_shift 20000 2000 1 8 10000      # Many short reels of one wire, so many switches.
run check_shift 20000 100 100 2100 280000 # A machine for each batch, and 21 on each reel.
run check_crib 250 0
run check_crib 5 1 # Most batches pull no reel, and give their applicators back unfitted.
run check_all_fitted
run check_many_machines
run check_quantities
run check_blank_rows
run check_long_machine_number
