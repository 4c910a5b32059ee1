#!/bin/sh
# Checks the unit at each width from 220 to 269, where test/hosts.sh tries one in 10.
set -e

stet build --lib c weave.stet -o dist/c
make -s dist/looks_test
dist/looks_test 1
