#!/bin/sh
# Tests the built program, $PROGRAM, with real files and pipes. It runs in an empty folder.
set -eu

echo '{"time":0,"author":"Ann","op":"insert","at":0,"text":"hello"}' > log
cp log original

"$PROGRAM" log > printed.svg
grep -q '</svg>' printed.svg
cat log | "$PROGRAM" -o saved.svg
cmp printed.svg saved.svg

# However the log comes in, and however the chart would reach it, the log is left as it was.
ln -s log link
ln log hard_link
for input in '"$PROGRAM" log' '"$PROGRAM" link' '< log "$PROGRAM"' '< log "$PROGRAM" -' \
  'cat log | "$PROGRAM"' 'cat log | "$PROGRAM" /dev/stdin' 'head -n 1 log | "$PROGRAM"'; do
  for output in '-o log' '-o link' '-o hard_link' '>> log' '1<> log' '-o - >> link' \
    '-o /dev/stdout >> log'; do
    code=0
    eval "$input $output" 2> err || code=$?
    if [ "$code" != 2 ] || ! grep -q 'would overwrite' err || ! cmp -s log original; then
      echo "the log isn't safe from: $input $output"
      exit 1
    fi
  done
done
