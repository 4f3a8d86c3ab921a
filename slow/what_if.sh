#!/bin/sh
# Looks ahead through all 31 shifts of the largest game, and later replays them, which takes too
# long for the gate.
set -e
cd "$(dirname "$0")/.."
stet build
folder=$(mktemp -d)
trap 'rm -rf "$folder"' EXIT
stet build test/what_if.stet --dev -o "$folder/what_if"

export PROGRAM="$PWD/tmp/main" PORT="${PORT:-8089}" SHIFTS=31
cd "$folder"
URL="http://127.0.0.1:$PORT" ./what_if
echo passed
