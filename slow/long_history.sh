#!/bin/sh
# The server's memory has room for any one transformer's history, but not for all of them.
OUTAGES=100 STET_MEMORY=320M exec "$(dirname "$0")/../test/long_history.py"
