#!/bin/sh
# The rules are tested as native code, but the page runs the maker as JavaScript. The maker uses
# floats and 64-bit random numbers, so its cheeses are compared with the published ones there too.
exec stet test --js site/src/rules/maker.tests --only published
