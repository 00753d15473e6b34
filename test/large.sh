#!/bin/sh
# Builds bench/, which runs stores of 100,000 lots and requests and checks their totals and times.
set -e
stet build bench/main.stet -o tmp/bench
tmp/bench
