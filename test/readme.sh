#!/bin/sh
# Runs each program in README.md, and compares what it prints with the comments on its print lines.
set -eu

mkdir -p tmp
trap 'rm -f tmp/readme.stet tmp/readme.out' EXIT
programs=$(grep -c '^```stet$' README.md)
for wanted in $(seq "$programs"); do
  awk -v wanted="$wanted" '/^```/ { inside = $0 == "```stet" && ++seen == wanted; next } inside' README.md |
    sed 's|^import you/reorder|import reorder|' > tmp/readme.stet
  stet run tmp/readme.stet > tmp/readme.out
  sed -n 's|.*Console\.print(.*)  // ||p' tmp/readme.stet | diff - tmp/readme.out
done
