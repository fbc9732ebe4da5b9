#!/bin/sh
# Runs all of test/noise.py on an optimized build. Run it from the project's top.
set -eu

project=$PWD
folder=$(mktemp -d)
trap 'rm -r "$folder"' EXIT

stet build -o "$folder/wires"
cd "$folder"
PROGRAM=$folder/wires "$project/test/noise.py" --every-role
