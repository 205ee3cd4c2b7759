#!/bin/sh
# Tests of the rules run as native code, but players get JavaScript. This runs the ones that guard
# saved games and shared links on that too.
set -e
stet test --js site/src/stars.tests --only "every star keeps"
stet test --js site/src/logbook.tests
