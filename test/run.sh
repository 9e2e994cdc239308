#!/bin/sh
# Tests the output and exit codes of the built program, $PROGRAM. It runs in an empty folder.
set -eu
examples=$(dirname "$0")/../examples

# Runs a command, saves what it prints in the files out and err, and checks its exit code.
expect_exit() {
  expected_code=$1
  shift
  code=0
  "$@" > out 2> err || code=$?
  if [ "$code" != "$expected_code" ]; then
    echo "$*: expected exit code $expected_code, but got $code: $(cat err)"
    exit 1
  fi
}

expect_text() {
  grep -qF -- "$2" "$1" || { echo "expected '$2' in $1, but got: $(cat "$1")"; exit 1; }
}

expect_exit 0 "$PROGRAM" check "$examples/textbook.csv" --strength "$examples/steel.csv"
expect_text out 'The theories disagree about 3 points.'

# Margins go through a link, whether it leads to a file or to standard output.
ln -s saved to_file
ln -s /dev/stdout to_output
expect_exit 0 "$PROGRAM" check "$examples/textbook.csv" --strength "$examples/steel.csv" --margins to_file
test -L to_file
cp out report
expect_exit 0 "$PROGRAM" check "$examples/textbook.csv" --strength "$examples/steel.csv" --margins to_output
cmp out saved
cmp err report

# The report isn't lost when the margins take the place of standard output's file.
expect_exit 0 "$PROGRAM" check "$examples/textbook.csv" --strength "$examples/steel.csv" --margins out
cmp out saved
cmp err report

# Points that come from standard input are a file of the run too.
cp "$examples/textbook.csv" points
expect_exit 2 "$PROGRAM" check - --strength "$examples/steel.csv" --margins points < points
cmp points "$examples/textbook.csv"

# The margins fill the pipe, so the run waits there while its points are written again.
pulls() {
  echo sxx,syy,szz,sxy,syz,szx,temperature
  yes "$1,0,0,0,0,0,20" | head -n 500000
}

pulls 100 > points
touch -t 200001010000 points
mkfifo pipe
{ read -r _; pulls 900 > points; cat > /dev/null; } < pipe &
expect_exit 2 "$PROGRAM" check points --strength "$examples/steel.csv" --margins pipe
wait
expect_text err 'points: it changed while it was being read'

# On the sample's million points, 32 of the map's cells hold one that all three theories fail.
"$PROGRAM" sample | sed 's/$/,"a note"/' > plate
expect_exit 0 "$PROGRAM" check plate --strength "$examples/steel.csv"
test "$(sed '1,/^Map of/d' out | grep -o '##' | wc -l)" -eq 32

# One quote that's left open among them is found, in a file or a pipe.
sed '777777s/"$//' plate > points
expect_exit 2 "$PROGRAM" check points --strength "$examples/steel.csv"
expect_text err 'points: line 777777: a quoted cell'
cat points | expect_exit 2 "$PROGRAM" check - --strength "$examples/steel.csv" --margins margins
expect_text err '-: line 777777: a quoted cell'
test ! -e margins

ln -s loop loop
expect_exit 3 "$PROGRAM" check "$examples/textbook.csv" --strength "$examples/steel.csv" --map loop

expect_exit 2 "$PROGRAM" check missing --strength "$examples/steel.csv"
expect_text err 'no such file or folder'

expect_exit 0 "$PROGRAM" --help
expect_text out usage
