#!/bin/sh
# Runs the built program, $PROGRAM, on README.md's example. It starts in an empty folder.
set -eu
cp -R "$(dirname "$0")/../example" .
umask 022

publish() {
  "$PROGRAM" example/reports.csv --industries example/industries.csv \
    --regions example/regions.csv --out "$@"
}

publish release
diff - release/public/jobs.csv <<'END'
industry,industry_name,state,ash,birch,cedar
all,All industries,632,217,148,267
goods,Goods,416,120,81,215
farms,Farms,142,,,82
mills,Mills,274,,,133
services,Services,216,97,67,52
cafes,Cafes,39,21,18,0
shops,Shops,177,76,49,52
END

# Only the owner can read the explanations.
ls -ld release/private | grep -q '^drwx------'
ls -l release/private/blanks.csv | grep -q '^-rw-------'
ls -l release/public/jobs.csv | grep -q '^-rw-r--r--'

publish protected --protection 15
ls -l protected/private/ranges.csv | grep -q '^-rw-------'

publish combined --combined
diff - combined/public/combined.csv <<'END'
industry,region,by,hidden_parts,jobs,wages
goods,ash,industry,2,120,1401455.00
goods,birch,industry,2,81,907025.00
farms,state,region,2,60,493560.00
mills,state,region,2,141,1814920.00
END
ls -l combined/public/combined.csv | grep -q '^-rw-r--r--'

code=0
publish release || code=$?
[ "$code" = 3 ]
