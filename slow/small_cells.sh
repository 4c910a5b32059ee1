#!/bin/sh
# Checks the rates of right units that README.md gives for small cells.
set -e

stet build --lib c weave.stet -o dist/c
make -s dist/small_cells_test
dist/small_cells_test
