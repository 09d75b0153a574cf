#!/bin/sh
# Checks that a batch is no slower than assessing its signups singly, however many ranges a fact has,
# even on one core, and with or without AVX-512.
set -e
folder=$(mktemp -d)
trap 'rm -r "$folder"' EXIT

stet build bench/ranges.stet -o "$folder/widest"
STET_CORES=1 "$folder/widest" all

stet build bench/ranges.stet --no-avx512 -o "$folder/avx2"
STET_CORES=1 "$folder/avx2" all
