#!/bin/sh
# 6,000 hotels are served 490,000 files. Wildcards have to give the preview that a row for each file
# does, and many stars mustn't make a run hang.
set -eu

echo property,region > hotels.csv
echo property,path | tee named.csv own.csv shared.csv > stars.csv
seq 0 5999 | sed 's|.*|tree/properties/h&/files/certs|' | xargs mkdir -p
mkdir -p tree/chain/files/pages/welcome
for page in $(seq 1 80); do echo "page $page" > tree/chain/files/pages/welcome/$page.html; done
for kind in $(seq 0 19); do
  mkdir -p tree/regions/r$kind
  echo "*,*.pem$kind" >> shared.csv
done
for hotel in $(seq 0 5999); do
  echo "h$hotel,r$((hotel % 20))" >> hotels.csv
  key=certs/$((hotel % 100)).pem$((hotel % 20))
  echo key > tree/properties/h$hotel/files/$key
  echo "h$hotel,$key" >> named.csv
  echo "h$hotel,*[0-9].pem*" >> own.csv
done
echo "*,$(printf '%0100000d' 0 | tr 0 '*').pem*" >> stars.csv

# preview NAME: plans with the marks in NAME.csv.
preview() { timeout 30 "$PROGRAM" tree --layered hotels.csv --hotels hotels.csv --marks $1.csv > $1.txt; }

preview named
[ "$(grep -c 'keeps its marked file$' named.txt)" -eq 6000 ]
for marks in own shared stars; do
  preview $marks
  cmp named.txt $marks.txt
done

# Trying every way to share this name among the stars would never end.
echo slow > tree/chain/files/$(printf '%0200d' 0)
{ cat stars.csv; echo '*,*0*0*0*0*0*0*0*0*0*0*0*0*0*0*0*0*0*0*0*0*1'; } > refused.csv
code=0
preview refused 2> error || code=$?
[ $code = 1 ] && grep -q '^hoist: refused.csv: line 3: .* matches no file of "\*"$' error
