#!/bin/sh
# Each transformer has the million events that README.md allows.
EVENTS=1000000 exec "$(dirname "$0")/../test/lost_messages.py"
