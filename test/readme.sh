#!/bin/sh
# Releases each of README.md's examples from a project of its own, and runs it.
set -eu

example() {
  awk -v wanted="$1" '/^```/ { inside = /stet/ && ++n == wanted; next } inside' README.md |
    sh tests/release/expect.sh "$2"
}

test "$(grep -c '^```stet' README.md)" = 4

example 1 "5: too_far
[]
(5715, 2395)
(350, 300)
[(10795/2, 4815/2), (5715, 2395), (18070/3, 7160/3)]"

example 2 "(20/3, 4/3)
(6, 2)
[(0, 3), (4, 2), (10, 2), (12, 3)]"

example 3 "4 is (9900, 0) from (1100, 1920)
0 is (-6378075/662, 0) from (7066555/662, 1960)
1 is (-6378075/662, 0) from (7145995/662, 1960)
5 is (-2475, 0) from (3575, 1860)
3 is (-7840800/6443, 0) from (14541520/6443, 1840)
2 is (-7840800/6443, 0) from (15314680/6443, 1840)
4: too_far
[0, 1, 2, 3, 5]
[]
(1100, 1920)"

example 4 "[[(0, 3), (4, 2), (7, 2)]]
[(-6, 3)]
[[(8, 4), (12, 6)], [(6, 12), (8, 4)]]"
