#!/bin/sh
# A program proves the package's claims again when it's released, and doesn't get proofs/found/.
# So a proof that passes here can still fail there. This program relies on all that any could.
set -eu

sh tests/release/expect.sh "5/2 2.5 1
(2, 6)
4
(20/3, 4/3) (6, 6)
[(0, 3), (4, 2), (10, 2), (12, 3)]
[(0, 3), (7/2, 7/2), (6, 3)]
[[(0, 3), (4, 2), (7, 2)]]
[[(6, 6), (12, 6)]]
(1, 0)
5
[0, 1, 2, 3]" < tests/release/every_call.stet
