#!/bin/sh
# Tests the built program, $PROGRAM, with real files and pipes. It runs in an empty folder.
set -eu

echo '{"time":0,"author":"Ann","op":"insert","at":0,"text":"hello"}' > log
cp log original

"$PROGRAM" log > printed.svg
grep -q '</svg>' printed.svg
cat log | "$PROGRAM" -o saved.svg
cmp printed.svg saved.svg

# The log is safe under another name, and as standard input.
expect_refusal() {
  code=0
  "$PROGRAM" "$@" 2> err || code=$?
  [ "$code" = 2 ]
  grep -q 'would overwrite the log' err
  cmp log original
}

ln -s log link
ln log hard_link
expect_refusal log -o link
expect_refusal link -o log
expect_refusal log -o hard_link
expect_refusal - -o log < log
expect_refusal -o log < log

# It's also safe when it arrives through a pipe, and when standard output leads to it.
cat log | expect_refusal -o log
expect_refusal log >> log
