#!/bin/sh
OUTAGES=70 exec "$(dirname "$0")/../test/long_history.py"
