#!/bin/sh
# Releases the program on standard input from a new project, as a user would, and expects it to
# print the first argument. It has to be run from the package's folder.
set -eu

package=$PWD
work=$(mktemp -d)
trap 'rm -rf "$work"' EXIT

sed 's|^import rubbersheet|import local/rubbersheet|' > "$work/main.stet"
cd "$work"
stet new app tool empty > /dev/null
cd app
mv ../main.stet src/main.stet
stet add "$package" local/rubbersheet > /dev/null
stet release
out/main > ../printed
printf '%s\n' "$1" | diff - ../printed
