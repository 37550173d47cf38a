#!/bin/sh
# The largest picture, with the camera running for an hour at its finest rate. Run it in an empty
# folder, with the built program's path in PROGRAM.
set -eu

START_METERS=18250 CAMERA_SECONDS=3600 "$(dirname "$0")/../test/largest.sh"
