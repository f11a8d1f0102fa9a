#!/bin/sh
# Runs the built program, $PROGRAM, on large inputs. It runs in an empty folder.
set -eu

# Prints that many frames of 22 scattered players.
frames() {
  awk -v count="$1" 'BEGIN {
    print "frame,id,team,x,y,vx,vy"
    for (frame = 0; frame < count; frame++)
      for (id = 0; id < 22; id++)
        printf "%d,%d,%s,%.2f,%.2f,%.2f,%.2f\n", frame, id, id < 11 ? "home" : "away",
          rand() * 105 - 52.5, rand() * 68 - 34, rand() * 12 - 6, rand() * 12 - 6
  }'
}

# Checks that the table has that many frames, and that each one's cells add up to the points.
expect_table() {
  awk -v count="$1" -v points="$2" '
    NR > 1 && $5 + $6 + $7 != ($1 == "all" ? count : 1) * points { print "wrong sum: " $0; bad = 1 }
    END { exit bad || NR != count + 2 }' table
}

# A minute of play, at 25 frames a second.
frames 1500 | "$PROGRAM" - minute --size 100 > table
expect_table 1500 7140
test "$(ls minute | wc -l)" -eq 1500

# The same minute with a ball in each frame, so that each is judged.
{ frames 1500; seq 0 1499 | sed 's/$/,,ball,0,0,,/'; } | "$PROGRAM" - minute --size 100 --offside > table
expect_table 1500 7140
awk 'NR > 1 && $1 != "all" { sum += $8; if ($8 == "-") bad = 1 }
  END { exit bad || sum == 0 || sum != $8 }' table

# A crowd of 100,000 attackers beyond as many defenders.
awk 'BEGIN {
  print "frame,id,team,x,y,vx,vy\n0,,ball,0,0,,"
  for (id = 0; id < 100000; id++) printf "0,a%d,home,30,0,0,0\n0,d%d,away,20,0,0,0\n", id, id
}' | "$PROGRAM" - crowd --size 100 --columns 2 --rows 2 --offside > table
test "$(tail -n 1 table | tr -s ' ')" = " all 0.0% 100.0% 0.0% 0 4 0 100000"

# The finest grid and the largest picture.
frames 1 | "$PROGRAM" - finest --columns 10000 --rows 10000 --size 10000 > table
expect_table 1 100000000
test "$(wc -c < finest/frame-000000.ppm)" -eq $((18 + 10000 * 6829 * 3))
rm -r finest

# Ten seconds of a whole match, and its last frames.
frames 135000 > match.csv
"$PROGRAM" match.csv goal --size 100 --frames 1200,1810-2060,134990- > table 2> errors
expect_table 262 7140
test "$(ls goal | wc -l)" -eq 262
test ! -s errors

# The same match, which has lost its last line.
sed '$d' match.csv | "$PROGRAM" - goal --size 100 --frames 134990- > table 2> errors
expect_table 10 7140
grep -q 'warning: .* in 1 frame, starting with frame 134999$' errors

# The same match, all swallowed by two ditto marks.
code=0
{ echo 'frame,id,team,x,y,vx,vy,note'; echo '0,a,home,0,0,0,0,"'; cat match.csv; echo '"'; } \
  | "$PROGRAM" - match 2> errors || code=$?
test "$code" -eq 1
grep -q 'line 2: .*stray quote' errors

# The same match, whose last line repeats an id.
code=0
{ cat match.csv; echo 5,3,home,0,0,0,0; } | "$PROGRAM" - match 2> errors || code=$?
test "$code" -eq 1
grep -qF "line 2970002: player '3' appears twice in frame 5, first on line 115" errors

# The same match, whose last line isn't UTF-8.
code=0
{ cat match.csv; printf '5,M\374ller,home,0,0,0,0\n'; } | "$PROGRAM" - match 2> errors || code=$?
test "$code" -eq 1
test "$(cat errors)" = "pitch-control: line 2970002: the tracking data isn't UTF-8 text"
