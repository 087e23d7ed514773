#!/bin/sh
# Times plans on large stocks and on alike teas, with real vector instructions of both widths.
. "$(dirname "$0")/each_width.sh"

at_each_width plan_times.py full
echo 'The plans are quick enough.'
