#!/bin/sh
# A program that imports the package mustn't have to prove the package's claims again. It would if
# a `pub` function had a `proved require`, or if skipscan.stet had a `must` line.
set -eu

if grep -n '^must ' skipscan.stet src/*.stet; then
  echo "that line belongs in proved.stet"
  exit 1
fi

awk '
  /^(pub |internal )?(inline |simd |spec |proof )?fn / { is_pub = /^pub /; head = $0 }
  is_pub && /^ *proved require / { print FILENAME ": make this internal: " head; found = 1 }
  END { exit found }
' skipscan.stet src/*.stet
