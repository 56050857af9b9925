#!/bin/sh
# 2,000 hotels change regions in a tree that serves them 200 GB, which can only be planned in time
# by reading each copy once. Then a real disk's oddities.
set -eu
. "$(dirname "$0")/common.inc"

echo property,region | tee today.csv > hotels.csv
printf 'property,path\nh7,wifi.txt\n' > marks.csv
seq 0 1999 | sed 's|^|tree/properties/h|' | xargs mkdir -p
for hotel in $(seq 0 1999); do
  echo "h$hotel,r$((hotel % 20))" >> today.csv
  echo "h$hotel,q$((hotel % 10))" >> hotels.csv
done
mkdir -p tree/chain/files
for page in $(seq 1 200); do echo "page $page" > tree/chain/files/$page.html; done
echo guest > tree/chain/files/wifi.txt
truncate -s 100M tree/chain/files/video.mp4

# Nobody is served this, so it needn't be read at all.
truncate -s 1T tree/chain/files/old.mp4
for region in $(seq 0 19); do
  mkdir -p tree/regions/r$region/files tree/regions/r$region/hidden
  echo r$region > tree/regions/r$region/files/terms.html
  : > tree/regions/r$region/hidden/old.mp4
done

# replan SITES LIST OPTION...
replan() {
  sites=$1 list=$2
  shift 2
  timeout 50 "$PROGRAM" "$sites" --layered "$list" --hotels hotels.csv --marks marks.csv "$@" > preview
}

# expect_line PATTERN
expect_line() { grep -q "$1" preview || { echo "expected '$1'"; tail -3 preview; exit 1; }; }

replan tree today.csv --out new

# Each new region merges two old ones, and half of its hotels keep their own terms.
expect_line '^Before: 223 copies and 20 hiding markers,'
expect_line '^After:  1,213 copies and 0 hiding markers,'
expect_line '^  - chain/files/old.mp4  (dropped)$'
[ "$(grep -c '^  h[0-9]* moves from r[0-9]* to q[0-9]$' preview)" -eq 2000 ]
for hotel in 7 10 1999; do
  mkdir -p sites/h$hotel
  cp tree/chain/files/*.html tree/chain/files/wifi.txt tree/chain/files/video.mp4 sites/h$hotel
  echo r$((hotel % 20)) > sites/h$hotel/terms.html
  expect_same_site h$hotel q$((hotel % 10))
done

mkfifo new/.pipe
replan new hotels.csv
expect_line '^No changes$'

for name in pipe chain/files/pipe regions/q0/files/.pipe; do
  mkfifo new/$name
  code=0
  replan new hotels.csv --out other 2> error || code=$?
  [ $code = 1 ] && [ ! -s preview ] && [ ! -e other ] \
    && [ "$(cat error)" = "hoist: new/$name is a link or a special file" ] || { cat error; exit 1; }
  rm new/$name
done
