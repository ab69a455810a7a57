#!/bin/sh
# Tests the output and exit codes of the built program, $PROGRAM. It runs in an empty folder.
set -eu
. "$(dirname "$0")/helpers.sh"

cp "$(dirname "$0")"/../examples/*.txt .

expect_exit 0 add lift.dict 2.4.0.txt 2.5.0.txt
expect_text out 'added 2.5.0: 4 messages, 1 new'

printf 'release 2.6.0\nmessage 104 Brake applied\n' > 2.6.0.txt
expect_exit 1 add lift.dict 2.6.0.txt
expect_text err 'reuses message 104'

"$PROGRAM" sample lift.dict | expect_exit 0 expand lift.dict -
expect_text out '104  Brake released'

# A dictionary from before 2.5.0 shows that release as bytes, and reads on after the rollback.
expect_exit 0 sample lift.dict -r 2.5.0 -r 2.4.0 -o rollback.dump
expect_exit 0 add old.dict 2.4.0.txt
expect_exit 1 expand old.dict rollback.dump
expect_text out 'firmware 2.5.0 (not in the dictionary)'
expect_text out '104  Brake released'
expect_text err '4 entries could only be shown as raw bytes'

# A summary has a dump's name as it was given, even if that isn't UTF-8.
odd_name=$(printf './car \377.dump')
if cp rollback.dump "$odd_name" 2> err; then
  expect_exit 0 summary lift.dict "$odd_name"
  test "$(tail -n 1 out)" = "$odd_name: 8 entries"
fi

# Without --replace, sample spares a file and a link to one. With it, the link stays a link.
cp rollback.dump before.dump
ln -s rollback.dump link.dump
for name in rollback.dump link.dump; do
  expect_exit 2 sample lift.dict --out $name
  expect_text err --replace
  cmp rollback.dump before.dump
done
cp before.dump replaced.dump
ln -sf replaced.dump link.dump
expect_exit 0 sample lift.dict --out link.dump --replace
test -L link.dump

# A new file gets the usual permissions, and --replace by itself has no effect.
(umask 027; expect_exit 0 sample lift.dict --out expected.dump)
ls -l expected.dump | grep -q '^-rw-r-----'
cmp replaced.dump expected.dump
expect_exit 0 sample lift.dict --replace
cmp out expected.dump

# Devices and pipes need no --replace, even if a stream has been redirected to a file.
expect_exit 0 sample lift.dict --out /dev/null
expect_exit 0 sample lift.dict --out /dev/stdout
cmp out expected.dump
expect_exit 0 sample lift.dict --out /dev/stderr
cmp err expected.dump
mkfifo dump.pipe
timeout 10 cat dump.pipe > piped.dump &
expect_exit 0 sample lift.dict --out dump.pipe
wait
cmp piped.dump expected.dump

# Templates from a pipe are added even if the dictionary is replaced while they're on their way.
mkfifo pipe
timeout 10 sh -c 'exec > pipe; cp lift.dict next.dict; mv next.dict old.dict; echo release 3' &
timeout 10 "$PROGRAM" add old.dict pipe > out || { echo "add from a pipe ended with $?"; exit 1; }
wait
expect_exit 0 list old.dict
expect_text out 'releases 2.4.0, 2.5.0, 3'

# Every command exits with 2 if its output can't be written. An add has been saved by then.
if [ -c /dev/full ]; then
  for command in 'add new.dict 2.4.0.txt' 'list new.dict' 'sample new.dict' \
    'expand new.dict rollback.dump' 'summary new.dict rollback.dump'; do
    code=0
    "$PROGRAM" $command > /dev/full 2> err || code=$?
    [ "$code" = 2 ] || { echo "$command: expected exit code 2, but got $code"; exit 1; }
    expect_text err 'liftlog: standard output: the disk is full'
  done
fi

expect_exit 0 --help
expect_text out usage
