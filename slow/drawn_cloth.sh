#!/bin/sh
# Draws 1,000 samples for most kinds of damage, where test/hosts.sh draws 50.
set -e

stet build --lib c weave.stet -o dist/c
make -s dist/drawn_test
dist/drawn_test 1000
