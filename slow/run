#!/bin/sh
# Runs the tests in this folder, and passes its arguments on to `stet test`. That runs every .tests
# file in a project, so these get that ending only in a copy.
set -e
cd "$(dirname "$0")/.."
copy=$(mktemp -d)
trap 'rm -rf "$copy"' EXIT
mkdir "$copy/slow"
cp -R package.stet site "$copy"
for file in slow/*.slow; do cp "$file" "$copy/${file%.slow}.tests"; done
cd "$copy"
if [ "$1" != page ]; then stet test --optimized slow "$@"; fi

# A page can't be tested as optimized code, so it has a run of its own. `slow/run page` is just that.
if [ $# = 0 ] || [ "$1" = page ]; then stet test slow/undo_in_time.tests; fi
