#!/bin/sh
# Runs the built program, $PROGRAM, on far more than a research group would type.
set -eu

awk 'BEGIN {
  print "shapes 1 B\nplaces chest a\nfaces question negation\ndefault ms=400"
  for (i = 0; i < 50000; i++) print "sign S" i " shape=1 place=chest"
}' > dict

# Many examples.
awk 'BEGIN { for (i = 0; i < 50000; i++) print "S" i "/2h {nd [question <a S1@a>] S2}" }' > many
"$PROGRAM" dict many > out
test "$(grep -c 'hand dominant' out)" = 50000

# One example, whose hold and expression last for 50,000 signs.
awk 'BEGIN {
  print "S0/nd/shape=B {nd [question \\"
  for (i = 0; i < 50000; i++) print "S" i " \\"
  print "]}"
}' > long
"$PROGRAM" dict long --format csv > out
grep -qx 'line 1,right,left shape,400,20000400,B,held,' out
grep -qx 'line 1,right,face,400,20000400,question,written,' out
"$PROGRAM" dict long --width 80 > out
test "$(awk 'length > 80' out | wc -l)" -eq 0

# One question, with 50,000 other expressions inside it.
awk 'BEGIN {
  print "[question \\"
  for (i = 0; i < 50000; i++) print "[negation S" i "] \\"
  print "]"
}' > layered
"$PROGRAM" dict layered --format csv > out
test "$(grep ',question,' out)" = 'line 1,right,face,0,20000000,question,written,'
test "$(grep -c ',negation,' out)" = 50000

# One sign, whose 100,000 places have a millisecond each, and a hold on the last of them.
awk 'BEGIN {
  printf "S0@"
  for (i = 1; i < 100000; i++) printf "chest~"
  print "a/shape=1~B~1/2h/100000 {nd S1}"
}' > phased
"$PROGRAM" dict phased --format csv > out
test "$(grep -c ',gloss,' out)" = 2
test "$(grep -c ',left place,.*,mirrored,' out)" = 100000
grep -qx 'line 1,right,left place,100000,100400,a,held,' out
"$PROGRAM" dict phased --width 80 > out
test "$(awk 'length > 80' out | wc -l)" -eq 0

# The long example again, with a millisecond for each of its 50,001 signs, and then with one too few.
{ printf '/total=50001 '; cat long; } > fitted
"$PROGRAM" dict fitted --format csv > out
test "$(grep -c ',length,.*,1,dictionary,$' out)" = 50001
grep -qx 'line 1,right,left shape,1,50001,B,held,' out
grep -qx 'line 1,right,face,1,50001,question,written,' out
"$PROGRAM" dict fitted --width 80 > out
test "$(awk 'length > 80' out | wc -l)" -eq 0

{ printf '/total=50000 '; cat long; } > cramped
code=0
"$PROGRAM" dict cramped > out 2> err || code=$?
test "$code" = 1
test "$(cat err)" = "cramped:1:1: can't fit this example to 50000 ms: S0 would get no time"

# 50,000 comments in a row that each cut an example.
awk 'BEGIN { for (i = 0; i < 50000; i++) print "S" i " # note \\"; print "S0" }' > cut
code=0
"$PROGRAM" dict cut --format csv > out 2> err || code=$?
test "$code" = 1
test "$(wc -l < out)" -eq 1
test "$(grep -c 'comment ends' err)" = 50000

# The long example and the dictionary again, with a zero-width space in each gloss.
add_invisible() { sed "s/S/S$(printf '\342\200\213')/" "$1"; }
add_invisible long > pasted
code=0
"$PROGRAM" dict pasted > out 2> err || code=$?
test "$code" = 1
test "$(cat err)" = "pasted:1:2: there's an invisible character here, U+200B"

add_invisible dict > pasted
code=0
"$PROGRAM" pasted long > out 2> err || code=$?
test "$code" = 2
test "$(grep -c ':7: .*U+200B' err)" = 50000
