#!/bin/sh
# Leaves out each pick of a twill, and stains each of a brick, where test/hosts.sh tries one in 13.
set -e

stet build --lib c weave.stet -o dist/c
make -s dist/slips_test dist/stains_test
dist/slips_test 1
dist/stains_test 1
