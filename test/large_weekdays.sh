#!/bin/sh
# Runs the built program with --weekdays on a million files and two million log rows.
exec python3 "$(dirname "$0")/large_log.py" --weekdays
