#!/bin/sh
# Run this from the project's top. It needs a GPU that's drawn in software, which is slow.
set -e
stet build
SITE=site/tmp/site test/graphics_reset.py --crash
