#!/bin/sh
# Tests the output and exit codes of the built program, $PROGRAM. It runs in an empty folder.
set -eu

# Runs a command, saves what it prints in the files out and err, and checks its exit code.
expect_exit() {
  expected_code=$1
  shift
  code=0
  "$@" > out 2> err || code=$?
  if [ "$code" != "$expected_code" ]; then
    echo "$*: expected exit code $expected_code, but got $code: $(cat err)"
    exit 1
  fi
}

expect_text() {
  grep -qF -- "$2" "$1" || { echo "expected '$2' in $1, but got: $(cat "$1")"; exit 1; }
}

printf 'dates: 2027\npage: 95 x 171 mm\nholes: 22, 149 mm\nhole inset: 6 mm\n' > year.txt
expect_exit 0 "$PROGRAM" year.txt --out pages
expect_text out 'Saved 132 pages'
test "$(ls pages | wc -l)" = 132

# Nothing changes if a link to a page, a folder or a pipe has the page's name.
mkdir pages/kept
mv pages/page-132.svg pages/kept
for make in 'ln -s kept/page-132.svg' mkdir mkfifo; do
  $make pages/page-132.svg
  before=$(ls -il pages)
  expect_exit 3 "$PROGRAM" year.txt --out pages
  expect_text err "page-132.svg isn't a planner page"
  test "$(ls -il pages)" = "$before"
  rm -r pages/page-132.svg
done

# The same goes for a link to sheets that it saved.
echo 'sheet: A4' >> year.txt
expect_exit 0 "$PROGRAM" year.txt --out pages
mv pages/sheets.html pages/kept
ln -s kept/sheets.html pages
before=$(ls -il pages)
expect_exit 3 "$PROGRAM" year.txt --out pages
expect_text err "sheets.html isn't a planner page"
test "$(ls -il pages)" = "$before"

# However a folder is spelled, it gets the same files, when it's new and when they're there already.
sed 's/2027/2027-03-01 to 2027-03-07/' year.txt > week.txt
expect_exit 0 "$PROGRAM" week.txt --out plain
top=$PWD
for start in new ./new a/./new new. "$top/above/new" ../link . ..; do
  for end in '' / /. /./ /./. //. /.//./.; do
    mkdir -p above/here linked
    ln -s ../linked above/link
    cd above/here
    for _ in new again; do
      expect_exit 0 "$PROGRAM" "$top/week.txt" --out "$start$end"
      for file in "$top"/plain/*; do cmp "$file" "$start/${file##*/}"; done
    done
    cd "$top"
    rm -r above linked
  done
done

expect_exit 2 "$PROGRAM" missing --out pages
expect_text err 'no such file or folder'

expect_exit 0 "$PROGRAM" --help
expect_text out usage
expect_text out '--reprint PAGES'
