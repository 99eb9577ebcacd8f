#!/bin/sh
OUTAGES=100 exec "$(dirname "$0")/../test/long_history.py"
