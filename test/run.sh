#!/bin/sh
# Tests the output and exit codes of the built program, $PROGRAM. It runs in an empty folder.
set -eu

# Runs a command, saves what it prints in the files out and err, and checks its exit code.
expect_exit() {
  expected_code=$1
  shift
  code=0
  "$@" > out 2> err || code=$?
  if [ "$code" != "$expected_code" ]; then
    echo "$*: expected exit code $expected_code, but got $code: $(cat err)"
    exit 1
  fi
}

expect_text() {
  grep -qF -- "$2" "$1" || { echo "expected '$2' in $1, but got: $(cat "$1")"; exit 1; }
}

cat > ping.wire <<'END'
message Ping from host { id u8, sum u8 = lrc8(id) }
conversation "Ping" { Ping id = 1 }
END
expect_exit 0 "$PROGRAM" build ping.wire
expect_text out '01 FF'

echo 'conversation "Right" { Ping is [01 FF] }' > right.wire
echo 'conversation "Wrong" { Ping is [01 FE] }' > wrong.wire
expect_exit 0 "$PROGRAM" check ping.wire right.wire
expect_exit 1 "$PROGRAM" check ping.wire wrong.wire right.wire
expect_text out 'Ping.sum, at offset 1, is wrong'

# Output that's lost isn't a success.
if [ -c /dev/full ]; then
  for command in build check; do
    expect_exit 3 sh -c '"$@" > /dev/full' sh "$PROGRAM" "$command" ping.wire right.wire
    expect_text err 'the output is incomplete'
  done
fi

expect_exit 2 "$PROGRAM" build missing
expect_text err 'no such file or folder'

expect_exit 0 "$PROGRAM" --help
expect_text out usage
