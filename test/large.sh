#!/bin/sh
# Plans floors of a million tiles with the built program, in the shapes that could be slow.
set -eu

# With no desktop, the real clipboard is left alone, and a printed plan exits with 4.
unset DISPLAY WAYLAND_DISPLAY
if [ "$(uname)" != Linux ]; then
  echo "this would overwrite the real clipboard" > "$SKIP_FILE"
  exit 0
fi

# Takes the rows, the tiles per row, the longest run and the number of boxes, and then the lots and
# any other option.
expect_plan() {
  rows=$1 width=$2 run=$3 boxes=$4
  shift 4
  code=0
  timeout 60 "$PROGRAM" --rows "$rows" --tiles-per-row "$width" --max-run "$run" "$@" \
    > printed 2> errors || code=$?
  test "$code" = 4 || { echo "$rows by $width: exit code $code: $(cat errors)"; exit 1; }
  test "$(grep -c '^Row [0-9]' printed)" = "$rows"
  test "$(grep -c '\. Lot ' printed)" = "$boxes"
}

expect_plan 1000 1000 2 105000 A:40000x10 B:35000x10 C:30000x10
expect_plan 1000 1000 1 100000 A:50000x10 B:49000x10 C:1000x10
expect_plan 1000000 1 1 105000 A:40000x10 B:35000x10 C:30000x10
expect_plan 1 1000000 500000 100000 A:99999x10 B:1x10
expect_plan 1000 1000 4 105000 --max-stack 4 A:84000x10 B:15000x10 C:6000x10
expect_plan 1000000 1 1 100001 --max-stack 1000000000 A:100000x10 B:1x10
expect_plan 1 1000000 1000000000 105000 --max-stack 2 A:84000x10 B:15000x10 C:6000x10

# Every tile that isn't kept has to be laid.
expect_plan 1000 1000 2 1003 --keep 1000 A:401x1000 B:351x1000 C:251x1000
test "$(tr -cd B < printed | wc -c)" = $((350000 + 351 + 1))  # The map, the pulls and a heading.
expect_plan 1000 1000 8 1002 --max-stack 8 --keep 1000 A:801x1000 B:201x1000

# The limits force B into the middle row, so evening it out has to give up.
expect_plan 1001 1000 1000 2 --max-stack 500 A:1x1050000 B:1x1000
grep -q "lot B is uneven" errors

# The search leaves C uneven, and its 30 tiles have to be found among a million.
expect_plan 1000 1000 1000 105002 --max-stack 1000 A:55000x10 B:50000x10 C:2x15
test "$(grep -c uneven errors)" = 0

# Takes the seconds allowed and the advice, and then the command line.
expect_advice() {
  seconds=$1 advice=$2
  shift 2
  code=0
  timeout "$seconds" "$PROGRAM" "$@" > printed 2> errors || code=$?
  test "$code" = 1 || { echo "$*: exit code $code: $(cat errors)"; exit 1; }
  test ! -s printed
  grep -q " Or try $advice\.\$" errors || { echo "$*: $(cat errors)"; exit 1; }
}

expect_advice 60 "--max-run 4 --max-stack 4" \
  --rows 1000 --tiles-per-row 1000 --max-run 1 A:84000x10 B:15000x10 C:6000x10
expect_advice 60 "--max-run 1000 --max-stack 1000" \
  --rows 1000 --tiles-per-row 1000 --max-run 1 A:1x1000000000
expect_advice 60 "--max-run 4 --max-stack 4" \
  --rows 1000 --tiles-per-row 1000 --max-run 1 --keep 2 A:84000x10 B:15000x10 C:6000x10

# An everyday job gets its advice within 10 seconds. The search gives up several times on this one.
expect_advice 10 "--max-run 15 --max-stack 15" \
  --rows 25 --tiles-per-row 25 --max-run 1 A:1x14 B:52x12 C:2x7 D:1x9

# Most of the limits that are tried for this one give a plan with a band that can't be evened out.
expect_advice 20 "--max-run 100 --max-stack 94" \
  --rows 101 --tiles-per-row 100 --max-run 2 A:1x10500 B:1x100
