#!/bin/sh
# Runs $PROGRAM on inputs far beyond a real planner's, and at the ends of the calendar.
set -eu

# Makes a planner from these dates and the appointments on standard input.
make_planner() {
  { printf 'dates: %s\npage: 95 x 171 mm\nholes: 22, 149 mm\nhole inset: 6 mm\n' "$1"; cat; } > in
  "$PROGRAM" in --out pages
}

count() { cat pages/* | grep -c -- "$1"; }

# A thousand appointments overlap on every day, and each week names them all.
seq 1000 | sed 's/^/every day | 9:00-17:00 | Meeting /' | make_planner 2027
test "$(count 'class="listed".*>Meeting 1000<')" = 53

# Ten years have 3,653 dates, each once in a month and once in a week.
echo 'last Friday of each month | 15:00-17:00 | Books' | make_planner '2027-01-01 to 2036-12-31'
test "$(count 'class="date"')" = 7306
test "$(count '>Books<')" = 120

echo 'every day | 22:00-6:00 | Night' | make_planner 0000
test "$(count 'class="date"')" = 732
echo 'every day | 22:00-6:00 | Night' | make_planner 9999
test "$(count 'class="date"')" = 730

# Ten years go on A4, and then all on one sheet of the largest size.
for sheet in A4 '1000 x 1000 cm'; do
  echo "sheet: $sheet" | make_planner '2027-01-01 to 2036-12-31'
  test "$(grep -c 'class="date"' pages/sheets.html)" = 7306
done
test "$(grep -c '<svg class=' pages/sheets.html)" = 2

# Every other leaf of those years is reprinted, from a list that has each one's back ten times.
last=$(ls pages/page-* | wc -l)
list=$(for _ in $(seq 10); do seq 2 4 "$last"; done | paste -sd,)
"$PROGRAM" in --out pages --reprint "$list" > out
held=$(seq 2 4 "$last" | awk '{ printf "%s%d-%d", (NR > 1 ? ", " : ""), $1 - 1, $1 }')
test "$(tail -n 1 out)" = "It holds pages $held."
test "$(grep -c 'class="paper"' pages/sheets.html)" = $((2 * $(seq 2 4 "$last" | wc -l)))

# At 1,000 pages every file gets a longer name, and so another seal, but is drawn as it was. Just
# September's spread, which gains six dates, and the pages for the added week have changed.
echo 'sheet: A4' | make_planner '2027-01-01 to 2034-09-24'
test -f pages/page-996.svg
sed -i 's/2034-09-24/2034-10-01/' in
"$PROGRAM" in --out pages --reprint 1 2> err
test "$(cat err)" = "planner: warning: the planner had 996 pages and now has 1000, so pages may have moved
planner: warning: these pages have changed too, and aren't on the sheets: 986-987, 996-1000"
