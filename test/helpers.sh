# What the scripts here share. Each run of the built program, $PROGRAM, writes to the file `out`.

minor_with_bobs() { "$PROGRAM" -b 6 -m x16x16x16,12 -c bob=14 "$@" > out; }

minor_with_singles() { minor_with_bobs -c single=1234 "$@"; }

# A list can have many thousands of lines, so only its two ends are printed.
print_out() { head -n 10 out; echo ...; tail -n 10 out; }

expect_line() {
  grep -qE -- "$1" out || { echo "expected a line like '$1', but got:"; print_out; exit 1; }
}

# Checks the touch in out as a ringer would, and that it's $1 changes long.
expect_true_touch() {
  awk -v length_wanted="$1" '
    $1 !~ /^[0-9]+$/ { next }
    {
      row = $2
      if (row in seen && $1 != length_wanted) { print "repeats " row; bad = 1 }
      for (place = 1; rows > 0 && place <= length(row); place++) {
        moved = index(last, substr(row, place, 1)) - place
        if (moved * moved > 1) { print "jumps to " row; bad = 1 }
      }
      if (rows++ == 0) first = row
      seen[row]; last = row
    }
    END { exit bad || rows != length_wanted + 1 || last != first || index("123456", first) != 1 }
  ' out || { echo "expected a true touch of $1 changes, but got:"; cat out; exit 1; }
}
