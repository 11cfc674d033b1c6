#!/bin/sh
# Runs the built program on a conversation and a message far larger than a manual's.
set -eu

cat > protocol.wire <<'END'
escapes { [7E] as [7D 5E], [7D] as [7D 5D] }
counter n from 0 to 255
message Ask from host { seq u8 = next(n) }
message Tell from device { seq u8 = Ask.seq }
message Block from host { size u32be = length(data after escaping), data bytes, sum u8 = xor8(data) }
END

{ echo 'conversation "Long" {'; yes 'Ask, Tell' | head -n 10000; echo '}'; } > long.wire
"$PROGRAM" build protocol.wire long.wire > out
tail -n 1 out | grep -q '15 (0x0F)  echoes seq of message 19999'

# Prints a conversation whose message has $1, then $2 a million times, and then $3.
block() {
  echo "conversation \"Large\" { Block $1"
  yes "$2" | head -n 1000000
  echo "$3 }"
}

block 'data = [' 7E ']' > large.wire
"$PROGRAM" build protocol.wire large.wire > out
grep -q '00 1E 84 80  .* 2000000 ' out

block 'is [001E8480' 7D5E '00]' > right.wire
"$PROGRAM" check protocol.wire right.wire > out
grep -q '1 right, 0 wrong' out

block 'is [001E8480' 7D5E '01]' > wrong.wire
code=0
"$PROGRAM" check protocol.wire wrong.wire > out || code=$?
test "$code" = 1
grep -q 'Block.sum, at offset 2000004, is wrong' out

# Checks the hex $2 against the fields $1, the last of which is `sum`. It should take about a second.
expect_wrong_sum() {
  echo "message M from a { $1 } conversation \"T\" { M is [$2] }" > sum.wire
  timeout 30 "$PROGRAM" check sum.wire > out || true
  grep -q 'M.sum, at offset [0-9]*, is wrong' out || { echo "no verdict for $3"; exit 1; }
}

columns=$(seq 8000 | sed 's/.*/x& text until comma&, comma& text = ",",/')
expect_wrong_sum "$columns sum u8 = xor8(x1..comma8000)" "$(yes 412C | head -n 8000) FF" 'many columns'
