#!/bin/sh
# Builds one of the programs here as it would ship, and runs it. Any further arguments are for
# `stet build`. A .stet script wouldn't do, since it's built with no vector instructions. Each
# program has its own script in test/, so that they run side by side.
set -e

built=$(mktemp -d)
trap 'rm -rf "$built"' EXIT

stet build "$@" -o "$built/program"
"$built/program"
