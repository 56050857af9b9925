#!/bin/sh
# A chain of 2,000 hotels in 20 regions, whose fewest entries can be counted by hand.
set -eu
. "$(dirname "$0")/common.inc"

echo property,region > hotels.csv
printf 'property,path\n*,wifi.txt\n' > marks.csv
seq 0 1999 | sed 's|^|sites/h|' | xargs mkdir -p
for hotel in $(seq 0 1999); do
  region=r$((hotel % 20))
  echo "h$hotel,$region" >> hotels.csv
  for page in 0 1 2 3 4 5 6 7 8 9; do echo "page $page" > sites/h$hotel/$page.html; done
  echo $region > sites/h$hotel/terms.html
  echo guest > sites/h$hotel/wifi.txt
  echo photo > sites/h$hotel/photo-$hotel.jpg
  if [ $hotel -ge 30 ]; then echo Spa > sites/h$hotel/spa.html; fi
done

"$PROGRAM" sites --hotels hotels.csv --marks marks.csv --out new > preview

# 10 pages and the spa for the chain, terms for 20 regions, and wifi and a photo for 2,000 hotels.
grep -q '^After:  4,031 copies and 30 hiding markers,' preview || { tail -3 preview; exit 1; }
[ "$(find new -type f | wc -l)" -eq 4061 ]
for hotel in 0 29 30 777 1999; do expect_same_site h$hotel r$((hotel % 20)); done
