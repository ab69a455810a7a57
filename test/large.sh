#!/bin/sh
# A long-lived product: 50 releases of 5,000 messages, and a dump of a million entries.
set -eu
. "$(dirname "$0")/helpers.sh"

awk 'BEGIN {
  for (release = 100; release < 150; release++) {
    file = release ".txt"
    print "release 1." release > file
    print "states mode\n0 mode of 1." release > file
    for (number = 1; number <= 5000; number++) {
      print "message " number " Part " number " at {i16 decimals 1} in {u8 states mode}" > file
    }
    close(file)
  }
}'

# The messages are shared, so 49 more releases add less than a tenth.
expect_exit 0 add lift.dict 100.txt
first_size=$(wc -c < lift.dict)
expect_exit 0 add lift.dict ./*.txt
test "$(wc -c < lift.dict)" -lt $((first_size * 11 / 10))

# Every entry ends with the name of the release that wrote it.
expect_exit 0 sample lift.dict --entries 20000 --out large.dump
expect_exit 0 expand lift.dict large.dump
awk '
  $2 == "firmware" { release = $3; next }
  $NF == release && $2 == $4 { right++ }
  END { exit !(right == 1000000 && NR == 1000050) }
' out

# Its summary has a section for each release, and the counts add up at every level.
expect_exit 0 summary lift.dict large.dump
test "$(grep -c '^firmware 1\.1..: 20,000 entries$' out)" = 50
tr -d , < out | awk '
  /^  [0-9]/ { grouped += $1; if (/\{mode\}/) outlined += $1 }
  /^      [0-9]/ { listed += $1 }
  END { exit !(grouped == 1000000 && listed == outlined && listed > 0) }
'

# A thousand small dumps share one load of the dictionary.
expect_exit 0 sample lift.dict --release 1.149 --entries 10 --out small.dump
mkdir small
for number in $(seq 1000); do ln small.dump small/$number; done
expect_exit 0 summary lift.dict small/*
test "$(head -n 1 out)" = 'firmware 1.149: 10,000 entries'
test "$(grep -c '^small/.*: 10 entries$' out)" = 1000

# A million entries that all differ, in one group. Each is message 1, with a value of four bytes.
printf 'release a\nmessage 1 Fault {u32 hex}\n' > a.txt
expect_exit 0 add a.dict a.txt
million() {
  LC_ALL=C awk -v format="$1" 'BEGIN {
    for (i = 999999; i >= 0; i--) {
      printf format, 128 + i % 100, 128 + int(i / 100) % 100, 1 + int(i / 10000)
    }
  }'
}
{ printf '\000\001a'; million '\001\004\001%c%c%c'; } > texts.dump
expect_exit 0 summary a.dict texts.dump --top 1
cat > expected <<END
firmware a: 1,000,000 entries
  1,000,000 x 1  Fault 0x01808001..0x64e3e301
      1 x Fault 0x01808001
      999,999 more

texts.dump: 1,000,000 entries
END
cmp out expected

# The same entries after the log has wrapped. A change of firmware at the very end keeps them raw.
tail -c +4 texts.dump > wrapped.dump
expect_exit 0 summary a.dict wrapped.dump --top 1 --running a
sed 's/^texts.dump: .*/wrapped.dump: 1,000,000 entries, read as a/' expected | cmp - out
expect_exit 0 expand a.dict wrapped.dump --running a
test "$(head -n 1 out)" = '000000  firmware a (from --running)'
test "$(grep -c '  1  Fault 0x' out)" = 1000000

# A leftover at the very end puts them all in doubt.
{ cat wrapped.dump; printf '\001'; } > cut.dump
expect_exit 1 summary a.dict cut.dump --running a
test "$(grep '^firmware' out)" = 'firmware a (release in doubt): 1,000,000 entries'

printf '\000\001a' >> wrapped.dump
expect_exit 1 expand a.dict wrapped.dump --running a
test "$(grep -c '(no release recorded yet)$' out)" = 1000000

# A million different numbers, from an unknown firmware whose name has a million bytes.
{
  printf '\000\300\204\075'
  head -c 1000000 /dev/zero | tr '\000' n
  million '%c%c%c\001x'
} > numbers.dump
expect_exit 1 summary a.dict numbers.dump
test "$(grep -c '^  1 x [0-9]*  raw \[78\] (unknown release)$' out)" = 1000000

# However long it is, a run of 00 or ff is one line at the end of a dump, and is read as records
# anywhere else. Looking to the end of the run again for each record would take hours.
head -c 4000000 /dev/zero > 00.dump
tr '\000' '\377' < 00.dump > ff.dump
for fill in 00 ff; do
  expect_exit 0 expand lift.dict $fill.dump
  test "$(cat out)" = "000000  unused 4,000,000 bytes of $fill"

  printf x >> $fill.dump
  expect_exit 1 expand lift.dict $fill.dump
  mv out $fill.out
done
test "$(grep -c 'firmware \[\]' 00.out)" = 2000000
test "$(cat ff.out)" = '000000  leftover [(4,000,000 bytes of ff) 78] (not a whole record)'

# A leftover of four million bytes, whose runs are all one too short to be shortened.
{ head -c 16 ff.dump; yes 'aaaaaaaaaaaaaaaa' | head -c 4250000 | tr a '\000'; } > runs.dump
expect_exit 1 expand lift.dict runs.dump
test "$(wc -w < out)" = $((4250016 + 6))
