#!/bin/sh
# Plans the companies of test/villages.py at the default effort, which can take over a minute. Set
# PROGRAM to the built program's full path.
set -e

villages=$(cd "$(dirname "$0")/../test" && pwd)/villages.py
folder=$(mktemp -d)
trap 'rm -r "$folder"' EXIT
cd "$folder"
"$villages" --default-effort
