#!/bin/sh
# Compares find's two paths on the largest loads, with real vector instructions of both widths.
. "$(dirname "$0")/each_width.sh"

at_each_width paths_agree.py full
echo 'The paths agree.'
