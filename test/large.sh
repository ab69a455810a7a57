#!/bin/sh
# A long-lived product: 50 releases of 5,000 messages, and a dump of a million entries.
set -eu

awk 'BEGIN {
  for (release = 100; release < 150; release++) {
    file = release ".txt"
    print "release 1." release > file
    print "states mode\n0 mode of 1." release > file
    for (number = 1; number <= 5000; number++) {
      print "message " number " Part " number " at {i16 decimals 1} in {u8 states mode}" > file
    }
    close(file)
  }
}'

# The messages are shared, so 49 more releases add less than a tenth.
"$PROGRAM" add lift.dict 100.txt > out
first_size=$(wc -c < lift.dict)
"$PROGRAM" add lift.dict ./*.txt > out
test "$(wc -c < lift.dict)" -lt $((first_size * 11 / 10))

# Every entry ends with the name of the release that wrote it.
"$PROGRAM" sample lift.dict --entries 20000 --out large.dump
"$PROGRAM" expand lift.dict large.dump > out
awk '
  $2 == "firmware" { release = $3; next }
  $NF == release && $2 == $4 { right++ }
  END { exit !(right == 1000000 && NR == 1000050) }
' out

# However long it is, a run of 00 or ff is one line at the end of a dump, and is read as records
# anywhere else. Looking to the end of the run again for each record would take hours.
head -c 4000000 /dev/zero > 00.dump
tr '\000' '\377' < 00.dump > ff.dump
for fill in 00 ff; do
  "$PROGRAM" expand lift.dict $fill.dump > out
  test "$(cat out)" = "000000  unused 4,000,000 bytes of $fill"

  printf x >> $fill.dump
  code=0
  timeout 60 "$PROGRAM" expand lift.dict $fill.dump > $fill.out 2> err || code=$?
  test $code = 1
done
test "$(grep -c 'firmware \[\]' 00.out)" = 2000000
test "$(wc -w < ff.out)" = $((4000001 + 6))
