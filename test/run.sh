#!/bin/sh
# Tests the output and exit codes of the built program, $PROGRAM. It runs in an empty folder.
set -eu

# Runs a command, saves what it prints in the files out and err, and checks its exit code.
expect_exit() {
  expected_code=$1
  shift
  code=0
  "$@" > out 2> err || code=$?
  if [ "$code" != "$expected_code" ]; then
    echo "$*: expected exit code $expected_code, but got $code: $(cat err)"
    exit 1
  fi
}

expect_text() {
  grep -qF -- "$2" "$1" || { echo "expected '$2' in $1, but got: $(cat "$1")"; exit 1; }
}

printf '1 alloc 0x10 8\n' > a.log
printf '2 free 0x10\n' > b.log
printf '# thread 1 a.log\n# thread 2 b.log\n1 1:1 alloc 0x10 8\n2 2:1 free 0x10\n' > expected
expect_exit 0 "$PROGRAM" a.log b.log
diff expected out

# A log may be a pipe, as when it's being decompressed.
mkdir piped
mkfifo piped/b.log
cp a.log piped
cat b.log > piped/b.log &
(cd piped && "$PROGRAM" a.log b.log 2> /dev/null) | diff expected -
wait

# But not with --far-gaps, even if nobody ever opens its other end. Standard input will do if it's a
# file, and the outputs may be pipes.
expect_exit 2 sh -c 'cat b.log | "$PROGRAM" --far-gaps a.log /dev/stdin'
expect_text err '/dev/stdin is a pipe'
test ! -s out
for log in piped/b.log /dev/null; do
  expect_exit 2 "$PROGRAM" --far-gaps a.log "$log" -o refused -d piped/doubts
  expect_text err "$log is a pipe or a device"
  test ! -e refused
  test ! -e piped/doubts
done
expect_exit 0 "$PROGRAM" --far-gaps a.log /dev/stdin < b.log
"$PROGRAM" --far-gaps a.log b.log -d /dev/stdout 2> /dev/null | diff expected -

expect_exit 0 "$PROGRAM" a.log b.log -o /dev/null -d /dev/null
expect_exit 3 "$PROGRAM" a.log b.log -o /dev/full
expect_exit 3 sh -c '"$PROGRAM" a.log b.log > /dev/full'

expect_exit 1 "$PROGRAM" b.log -o trace -d doubts
expect_text doubts 'b.log:1: contradiction'

# Saving the doubts would replace the file that the trace went to.
expect_exit 2 sh -c '"$PROGRAM" a.log b.log -d both > both'
expect_text err 'both is named twice'

# The doubts may go to a pipe that the shell made, as with `-d >(less)`.
"$PROGRAM" b.log -o new -d /dev/fd/3 3>&1 | cat > piped_doubts
expect_text piped_doubts 'b.log:1: contradiction'

expect_exit 2 "$PROGRAM" missing
expect_text err 'no such file or folder'

expect_exit 0 "$PROGRAM" --help
expect_text out usage
