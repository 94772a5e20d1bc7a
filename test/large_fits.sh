#!/bin/sh
# Runs large/fits.stet as large.sh runs large/main.stet. It has its own script, so that the two run
# side by side.
set -e

built=$(mktemp -d)
trap 'rm -rf "$built"' EXIT

stet build large/fits.stet -o "$built/widest"
"$built/widest"
stet build large/fits.stet --no-avx512 -o "$built/narrower"
"$built/narrower"
