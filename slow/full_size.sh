#!/bin/sh
# Runs the recount on the size that README.md gives times for. Set PROGRAM to the built program.
set -eu

PROGRAM=$(realpath "$PROGRAM")
recount=$(realpath "$(dirname "$0")/../test/recount.py")
folder=$(mktemp -d)
trap 'rm -r "$folder"' EXIT
cd "$folder"
"$recount" 300000 8000
