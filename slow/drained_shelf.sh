#!/bin/sh
# Checks and times plans whose orders use up the shelf, with real vector instructions of both widths.
. "$(dirname "$0")/each_width.sh"

at_each_width full_size_plan.py drained
echo 'The plans add up.'
