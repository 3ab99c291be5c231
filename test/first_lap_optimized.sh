#!/bin/sh
# A script gets a development build, and only an optimized one leaves out the writes that it thinks
# nobody needs. So first_lap.stet has to pass in that too.
set -e
folder=$(mktemp -d)
trap 'rm -rf "$folder"' EXIT
stet build test/first_lap.stet -o "$folder/first_lap"
"$folder/first_lap"
