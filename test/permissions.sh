#!/bin/sh
# The tree's permissions don't depend on the umask, and a shared copy locks nobody out.
set -eu
umask 022

same_modes='400 444 555 600 640 644 664 666 700 755'
printf 'property,region\na,north\nb,north\nc,south\nd,south\ne,south\nf,south\n' > hotels.csv
for hotel in a b; do
  mkdir -p sites/$hotel
  echo Welcome > sites/$hotel/index.html
  echo Terms > sites/$hotel/terms.html
  echo 'exit 0' > sites/$hotel/login.cgi
  echo "key of $hotel" > sites/$hotel/key.pem
  for mode in $same_modes; do
    echo Shared > sites/$hotel/shared-$mode
    echo $hotel > sites/$hotel/own-$mode
    chmod $mode sites/$hotel/*-$mode
  done
done
mkdir -p sites/c sites/d sites/e sites/f sites/a/staff/rota
for hotel in c d e; do echo Spa > sites/$hotel/spa.html; done
echo Ann > sites/a/staff/rota/monday
chmod 700 sites/a/staff
chmod 600 sites/a/index.html sites/a/key.pem
chmod 666 sites/a/terms.html
chmod 4755 sites/a/login.cgi
chmod 755 sites/b/login.cgi

expect_mode() {
  [ -n "$(find "$2" -prune -perm "$1")" ] || { echo "expected mode $1: $(ls -ld "$2")"; exit 1; }
}

# check_build UMASK
check_build() {
  rm -rf new
  (umask "$1" && "$PROGRAM" sites --hotels hotels.csv --out new > /dev/null)
  for folder in $(find new -type d); do expect_mode 755 "$folder"; done
  expect_mode 644 new/properties/f/hidden/spa.html
  expect_mode 644 new/regions/north/files/index.html
  expect_mode 644 new/regions/north/files/terms.html
  expect_mode 755 new/regions/north/files/login.cgi
  expect_mode 600 new/properties/a/files/key.pem
  expect_mode 644 new/properties/b/files/key.pem
  expect_mode 600 new/properties/a/files/staff/rota/monday
  for mode in $same_modes; do
    expect_mode $mode new/regions/north/files/shared-$mode
    expect_mode $mode new/properties/b/files/own-$mode
  done
}

check_build 022
check_build 077
check_build 002
