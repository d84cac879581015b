#!/bin/sh
# Releases README.md's first example from a new project, as a user would.
set -eu

package=$PWD
work=$(mktemp -d)
trap 'rm -rf "$work"' EXIT

cd "$work"
stet new app tool empty > /dev/null
cd app
awk '/^```/ { inside = /stet/ && ++n == 1; next } inside' "$package/README.md" > src/main.stet
stet add "$package" local/rubbersheet > /dev/null
stet release
test "$(out/app)" = "(20/3, 4/3)
(6, 2)
[(0, 3), (4, 2), (10, 2), (12, 3)]"
