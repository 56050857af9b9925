#!/bin/sh
# Odd names, binary and empty files, a file where other hotels have a folder, links and pipes.
set -eu
. "$(dirname "$0")/common.inc"

printf 'property,region\na,north\nb,north\nc,north\nd,south\ne,east\nf,east\n' > hotels.csv
head -c 3000000 /dev/urandom > video
for hotel in a b c d e; do
  mkdir -p sites/$hotel/hidden
  cp video sites/$hotel/video.mp4
  head -c 1048576 /dev/zero > sites/$hotel/blank.img
  : > sites/$hotel/hidden/empty
  echo deny > sites/$hotel/.htaccess
  echo $hotel > "sites/$hotel/$(printf 'caf\351 \n menu')"
done
mkdir sites/f
for hotel in a b d e; do
  mkdir sites/$hotel/promo
  echo Offers > sites/$hotel/promo/index.html
done
echo 'No offers' > sites/c/promo
printf x >> sites/b/video.mp4

before=$(fingerprint sites)
"$PROGRAM" sites --hotels hotels.csv --out new > preview
[ "$(fingerprint sites)" = "$before" ]
tail -n +2 hotels.csv | while IFS=, read -r property region; do
  expect_same_site "$property" "$region"
done
[ -f new/properties/c/files/promo ]
[ -f new/properties/c/hidden/promo/index.html ]

# expect_refusal MESSAGE OUT
expect_refusal() {
  code=0
  "$PROGRAM" sites --hotels hotels.csv --out "$2" > preview 2> error || code=$?
  [ $code = 1 ] && [ "$(cat error)" = "hoist: $1" ] && [ ! -e "$2" ] || { cat error; exit 1; }
}

ln -s sites alias
expect_refusal 'alias/a/new is inside sites, which is never changed' alias/a/new

ln -s video.mp4 sites/a/odd
expect_refusal 'sites/a/odd is a link or a special file' other
rm sites/a/odd
mkfifo sites/a/odd
expect_refusal 'sites/a/odd is a link or a special file' other
