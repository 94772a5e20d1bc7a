#!/bin/sh
# Runs large/speed.stet as it would ship.
set -e

built=$(mktemp -d)
trap 'rm -rf "$built"' EXIT

stet build large/speed.stet -o "$built/speed"
"$built/speed"
