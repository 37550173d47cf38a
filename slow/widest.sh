#!/bin/sh
# Prints pages whose photo is almost 30,000 columns wide. Run it in an empty folder, with the built
# program's path in PROGRAM.
set -eu

COLUMN_MS=0.1 "$(dirname "$0")/../test/paper.py"
