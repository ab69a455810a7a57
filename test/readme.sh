#!/bin/sh
# Runs the commands in README.md's console blocks, and checks that they print what it shows.
set -eu

project=$(dirname "$0")/..
cp -R "$project/examples" .

# The program is already built, so this stands in for `stet build -o FILE`.
stet() { mkdir -p "$(dirname "$3")" && ln -s "$PROGRAM" "$3"; }

sed -n '/^```console$/,/^```$/p' "$project/README.md" | grep -v '^```' > expected
sed -n 's/^\$ //p' expected > commands
test -s commands

while read -r command; do
  echo "\$ $command"
  eval "$command" < /dev/null
done < commands > printed
diff expected printed
