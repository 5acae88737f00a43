#!/bin/sh
# Paves the whole worksheet. PROGRAM is the built program's full path.
set -e
check="$(cd "$(dirname "$0")/../test" && pwd)/dense_pave.py"
folder="$(mktemp -d)"
trap 'rm -r "$folder"' EXIT
cd "$folder"
"$check" 100
