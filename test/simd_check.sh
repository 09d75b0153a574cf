#!/bin/sh
# Runs the benchmark, which fails if SIMD differs from the plain version. The second build checks the
# AVX2 code on a processor that would otherwise use AVX-512.
set -e
folder=$(mktemp -d)
trap 'rm -r "$folder"' EXIT

stet build bench/simd_check.stet -o "$folder/widest"
"$folder/widest"

stet build bench/simd_check.stet --no-avx512 -o "$folder/avx2"
"$folder/avx2"
