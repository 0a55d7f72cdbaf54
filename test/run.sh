#!/bin/sh
# Runs the built program, $PROGRAM, in an empty folder.
set -eu

printf 'material,strain_ppm,storage_modulus_pa\ngel,100,1000\ngel,1000,950\ngel,5000,400\n' > sweeps.csv
printf 'regions\nsave\n' | "$PROGRAM" p.json sweeps.csv --tolerance 5 > out
printf 'New protocol.\ngel: 100 to 1000 ppm\nSaved 0 steps.\n' | diff - out
