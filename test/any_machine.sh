#!/bin/sh
# The proofs take parallel passes in order, and vectors a lane at a time. This checks the whole book
# in a real build too, on other numbers of cores, and with the vector code that most machines run.
set -e

folder=$(mktemp -d)
trap 'rm -rf "$folder"' EXIT

stet build test/whole_book.stet --no-avx512 -o "$folder/whole_book"
for cores in 1 2 3; do
  STET_CORES=$cores "$folder/whole_book"
done
