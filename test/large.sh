#!/bin/sh
# A long-lived product: 50 releases of 5,000 messages, and a dump of a million entries.
set -eu

awk 'BEGIN {
  for (release = 100; release < 150; release++) {
    file = release ".txt"
    print "release 1." release > file
    print "states mode\n0 mode of 1." release > file
    for (number = 1; number <= 5000; number++) {
      print "message " number " Part " number " at {i16 decimals 1} in {u8 states mode}" > file
    }
    close(file)
  }
}'

# The messages are shared, so 49 more releases add less than a tenth.
"$PROGRAM" add lift.dict 100.txt > out
first_size=$(wc -c < lift.dict)
"$PROGRAM" add lift.dict ./*.txt > out
test "$(wc -c < lift.dict)" -lt $((first_size * 11 / 10))

# Every entry ends with the name of the release that wrote it.
"$PROGRAM" sample lift.dict --entries 20000 --out large.dump
"$PROGRAM" expand lift.dict large.dump > out
awk '
  $2 == "firmware" { release = $3; next }
  $NF == release && $2 == $4 { right++ }
  END { exit !(right == 1000000 && NR == 1000050) }
' out

# Its summary has a section for each release, and the counts add up at every level.
timeout 60 "$PROGRAM" summary lift.dict large.dump > out
test "$(grep -c '^firmware 1\.1..: 20,000 entries$' out)" = 50
tr -d , < out | awk '
  /^  [0-9]/ { grouped += $1; if (/\{mode\}/) outlined += $1 }
  /^      [0-9]/ { listed += $1 }
  END { exit !(grouped == 1000000 && listed == outlined && listed > 0) }
'

# A thousand small dumps share one load of the dictionary.
"$PROGRAM" sample lift.dict --release 1.149 --entries 10 --out small.dump
mkdir small
for number in $(seq 1000); do ln small.dump small/$number; done
timeout 60 "$PROGRAM" summary lift.dict small/* > out
test "$(head -n 1 out)" = 'firmware 1.149: 10,000 entries'
test "$(grep -c '^small/.*: 10 entries$' out)" = 1000

# A million entries that all differ, in one group. Each is message 1, with a value of four bytes.
printf 'release a\nmessage 1 Fault {u32 hex}\n' > a.txt
"$PROGRAM" add a.dict a.txt > out
million() {
  LC_ALL=C awk -v format="$1" 'BEGIN {
    for (i = 999999; i >= 0; i--) {
      printf format, 128 + i % 100, 128 + int(i / 100) % 100, 1 + int(i / 10000)
    }
  }'
}
{ printf '\000\001a'; million '\001\004\001%c%c%c'; } > texts.dump
timeout 60 "$PROGRAM" summary a.dict texts.dump --top 1 > out
cat > expected <<END
firmware a: 1,000,000 entries
  1,000,000 x 1  Fault 0x01808001..0x64e3e301
      1 x Fault 0x01808001
      999,999 more

texts.dump: 1,000,000 entries
END
cmp out expected

# The same entries after the log has wrapped. A change of firmware at the very end keeps them raw.
tail -c +4 texts.dump > wrapped.dump
timeout 60 "$PROGRAM" summary a.dict wrapped.dump --top 1 --running a > out
sed 's/^texts.dump: .*/wrapped.dump: 1,000,000 entries, read as a/' expected | cmp - out
timeout 60 "$PROGRAM" expand a.dict wrapped.dump --running a > out
test "$(head -n 1 out)" = '000000  firmware a (from --running)'
test "$(grep -c '  1  Fault 0x' out)" = 1000000

# A leftover at the very end puts them all in doubt.
{ cat wrapped.dump; printf '\001'; } > cut.dump
code=0
timeout 60 "$PROGRAM" summary a.dict cut.dump --running a > out 2> err || code=$?
test $code = 1
test "$(grep '^firmware' out)" = 'firmware a (release in doubt): 1,000,000 entries'

printf '\000\001a' >> wrapped.dump
code=0
timeout 60 "$PROGRAM" expand a.dict wrapped.dump --running a > out 2> err || code=$?
test $code = 1
test "$(grep -c '(no release recorded yet)$' out)" = 1000000

# A million different numbers, from an unknown firmware whose name has a million bytes.
{
  printf '\000\300\204\075'
  head -c 1000000 /dev/zero | tr '\000' n
  million '%c%c%c\001x'
} > numbers.dump
code=0
timeout 60 "$PROGRAM" summary a.dict numbers.dump > out 2> err || code=$?
test $code = 1
test "$(grep -c '^  1 x [0-9]*  raw \[78\] (unknown release)$' out)" = 1000000

# However long it is, a run of 00 or ff is one line at the end of a dump, and is read as records
# anywhere else. Looking to the end of the run again for each record would take hours.
head -c 4000000 /dev/zero > 00.dump
tr '\000' '\377' < 00.dump > ff.dump
for fill in 00 ff; do
  "$PROGRAM" expand lift.dict $fill.dump > out
  test "$(cat out)" = "000000  unused 4,000,000 bytes of $fill"

  printf x >> $fill.dump
  code=0
  timeout 60 "$PROGRAM" expand lift.dict $fill.dump > $fill.out 2> err || code=$?
  test $code = 1
done
test "$(grep -c 'firmware \[\]' 00.out)" = 2000000
test "$(cat ff.out)" = '000000  leftover [(4,000,000 bytes of ff) 78] (not a whole record)'

# A leftover of four million bytes, whose runs are all one too short to be shortened.
{ head -c 16 ff.dump; yes 'aaaaaaaaaaaaaaaa' | head -c 4250000 | tr a '\000'; } > runs.dump
code=0
timeout 60 "$PROGRAM" expand lift.dict runs.dump > out 2> err || code=$?
test $code = 1
test "$(wc -w < out)" = $((4250016 + 6))
