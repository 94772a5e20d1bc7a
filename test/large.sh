#!/bin/sh
# Runs large/main.stet as it would ship, with and without AVX-512. A .stet script wouldn't do, since
# it's built for development, with no vector instructions.
set -e

built=$(mktemp -d)
trap 'rm -rf "$built"' EXIT

stet build large/main.stet -o "$built/widest"
"$built/widest"
stet build large/main.stet --no-avx512 -o "$built/narrower"
"$built/narrower"
