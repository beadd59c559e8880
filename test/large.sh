#!/bin/sh
# Plans floors of a million tiles with the built program, in the shapes that could be slow.
set -eu

# With no desktop, the real clipboard is left alone, and a printed plan exits with 4.
unset DISPLAY WAYLAND_DISPLAY
if [ "$(uname)" != Linux ]; then
  echo "this would overwrite the real clipboard" > "$SKIP_FILE"
  exit 0
fi

# Takes the rows, the tiles per row, the longest run and the number of boxes, and then the lots.
expect_plan() {
  rows=$1 width=$2 run=$3 boxes=$4
  shift 4
  code=0
  timeout 60 "$PROGRAM" --rows "$rows" --tiles-per-row "$width" --max-run "$run" "$@" \
    > printed 2> errors || code=$?
  test "$code" = 4 || { echo "$rows by $width: exit code $code: $(cat errors)"; exit 1; }
  test "$(grep -c '^Row [0-9]' printed)" = "$rows"
  test "$(grep -c '\. Lot ' printed)" = "$boxes"
}

expect_plan 1000 1000 2 105000 A:40000x10 B:35000x10 C:30000x10
expect_plan 1000 1000 1 100000 A:50000x10 B:49000x10 C:1000x10
expect_plan 1000000 1 1 105000 A:40000x10 B:35000x10 C:30000x10
expect_plan 1 1000000 500000 100000 A:99999x10 B:1x10
