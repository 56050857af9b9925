#!/bin/sh
# A private file stays private, a program stays executable, and a shared copy locks nobody out.
set -eu
umask 022

printf 'property,region\na,north\nb,north\n' > hotels.csv
for hotel in a b; do
  mkdir -p sites/$hotel
  echo Welcome > sites/$hotel/index.html
  echo 'exit 0' > sites/$hotel/login.cgi
  echo "key of $hotel" > sites/$hotel/key.pem
done
mkdir -p sites/a/staff/rota
echo Ann > sites/a/staff/rota/monday
chmod 700 sites/a/staff
chmod 600 sites/a/index.html sites/a/key.pem
chmod 755 sites/*/login.cgi

"$PROGRAM" sites --hotels hotels.csv --out new > /dev/null

expect_mode() {
  [ -n "$(find "$2" -prune -perm "$1")" ] || { echo "expected mode $1: $(ls -ld "$2")"; exit 1; }
}

expect_mode 755 new
expect_mode 644 new/regions/north/files/index.html
expect_mode 755 new/regions/north/files/login.cgi
expect_mode 600 new/properties/a/files/key.pem
expect_mode 644 new/properties/b/files/key.pem
expect_mode 600 new/properties/a/files/staff/rota/monday
