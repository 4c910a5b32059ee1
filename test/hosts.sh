#!/bin/sh
# Builds the library, and runs the C++ tests against it.
set -e

stet build --lib c weave.stet -o dist/c
make -s -j3 dist/interface_test
dist/interface_test
