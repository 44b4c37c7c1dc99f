#!/bin/sh
# Audits plans for 10,000 customers and 330 drivers, at the default effort: a fresh one and one that
# keeps to a saved plan, each with and without breaks, and one in which every driver is replaced. It
# takes about 20 minutes. Set PROGRAM to the built program's full path.
set -e

audit=$(cd "$(dirname "$0")/../test" && pwd)/audit.py
folder=$(mktemp -d)
trap 'rm -r "$folder"' EXIT
cd "$folder"
"$audit" --largest
