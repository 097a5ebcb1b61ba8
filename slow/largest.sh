#!/bin/sh
# Checks the largest picture and the largest radar. It needs about 10 GB. Run it from the top folder.
set -e
stet build test/full_size.stet -o tmp/full_size
tmp/full_size --largest
stet build test/real_feed.stet -o tmp/real_feed
tmp/real_feed --largest
