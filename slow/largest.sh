#!/bin/sh
# Audits a plan for 10,000 customers and 330 drivers, at the default effort, and one that keeps to a
# saved plan of that size, each with and without breaks. It takes several minutes. Set PROGRAM to the
# built program's full path.
set -e

audit=$(cd "$(dirname "$0")/../test" && pwd)/audit.py
folder=$(mktemp -d)
trap 'rm -r "$folder"' EXIT
cd "$folder"
"$audit" --largest
