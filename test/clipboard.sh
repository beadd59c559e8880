#!/bin/sh
# Runs the built program with a stand-in for each clipboard program, and compares what it's sent
# with what was printed.
set -eu

if [ "$(uname)" != Linux ]; then
  echo "only Linux's clipboard programs can be replaced by stand-ins" > "$SKIP_FILE"
  exit 0
fi

cat=$(command -v cat)
plan() {
  DISPLAY=:0 WAYLAND_DISPLAY=wayland-0 PATH="$PWD/$1" \
    "$PROGRAM" --rows 12 --tiles-per-row 20 --max-run 2 4471:10x12 4472:8x12 Ü:6x10
}

for tool in wl-copy xclip xsel; do
  mkdir "$tool"
  printf '#!/bin/sh\n"%s" > "%s"\n' "$cat" "$PWD/$tool/copied" > "$tool/$tool"
  chmod +x "$tool/$tool"

  plan "$tool" > printed
  sed -n '/^Box pull sequence/,$p' printed | diff - "$tool/copied"
  test "$(grep -c '\. Lot ' "$tool/copied")" = 24
done

# With no clipboard program, the same plan is printed, and the exit code says that it wasn't copied.
mkdir none
code=0
plan none > printed-again 2> errors || code=$?
test "$code" = 4
diff printed printed-again
grep -q "wasn't copied" errors
