#!/bin/sh
# Tries the built program, $PROGRAM, on the hardest grid to search, and on files that a fake disk
# doesn't have.
set -e

# The commands have commas between them. All of their replies together get the time allowed for one.
expect_reply() {
  echo "$1" | tr , '\n' | timeout 2 "$PROGRAM" > out || { echo "too slow, or crashed: $1"; exit 1; }
  grep -qF "$2" out || { echo "after $1, expected: $2"; exit 1; }
}

cat > hard <<END
title Penalties
briefing All 1,024 settings are safe now, and only the furthest holds at halftime.
minutes 20
town Ax at 1 1 uses 1 171
junction Bx at 2 1
junction Cx at 3 1
junction Dx at 4 1
town Ex at 1 2 uses 1 273
junction Fx at 2 2
town Gx at 3 2 uses 1 153
town Hx at 4 2 uses 1 217
town Ix at 1 3 uses 1 126
town Jx at 2 3 uses 1 116
town Kx at 3 3 uses 1 201
station Lx at 4 3
line AB resistance 8 limit 189 open
line AE resistance 9 limit 18
line BC resistance 5 limit 206 open
line BF resistance 9 limit 18 open
line CD resistance 7 limit 149 open
line CG resistance 8 limit 58 open
line DH resistance 9 limit 149 open
line EF resistance 7 limit 217 open
line EI resistance 7 limit 40
line FG resistance 9 limit 183 open
line FJ resistance 5 limit 17 open
line GH resistance 7 limit 276 open
line GK resistance 7 limit 118
line HL resistance 5 limit 642
line IJ resistance 8 limit 166
line JK resistance 8 limit 298
line KL resistance 7 limit 616
END
expect_reply 'load hard,hint' "You're 10 switches from a win."
expect_reply 'load hard,go' 'You called halftime too soon.'
expect_reply 'load hard,go,decimals' 'Loads are now shown as decimals.'
wasted='load hard,AB,AB,AB,AB,AB,AB,AB,AB,AB,AB'
expect_reply "$wasted,AB,BC,BF,CD,CG,DH,EF,FG,FJ,GH,hint" 'The grid is ready.'
expect_reply "$wasted,AB,BC,BF,CD,CG,DH,EF,FG,FJ,GH,go" 'The grid holds.'
expect_reply "$wasted,AB,AB,AB,AB,AB,AB,AB,AB,AB,AB,go,hint" 'You need to go back 10 steps.'
sed 's/limit 616/limit 500/' hard > hopeless
expect_reply 'load hopeless' "it can't be won."

# The most rows, and the most mistakes, that a file can have.
head -c 99999 /dev/zero | tr '\0' '\n' > blank
printf x >> blank
expect_reply 'load blank' 'row 100000: '
yes x | head -c 100000 > wrong
expect_reply 'load wrong' 'row 1: '

# A byte-order mark counts toward the size.
{ printf '\357\273\277'; cat hard blank; } | head -c 100000 > marked
expect_reply 'load marked' '=== Grid 9 of 9: Penalties ==='
echo >> marked
expect_reply 'load marked' "it can't be read."

mkdir folder
mkfifo pipe
ln -s nowhere broken
for name in folder pipe broken /dev/zero /dev/stdin; do
  expect_reply "load $name" "Can't load $name: it can't be read."
done
for name in folder pipe broken; do
  expect_reply "export $name" "Can't export to $name: it exists already."
done
test ! -e nowhere

ln -s folder/copy link
expect_reply "export $PWD/folder/../folder/copy,load link" '=== Grid 9 of 9: A Friendly ==='
