#!/bin/sh
# Sites with other owners, groups and access lists, and builds in set-group-ID folders.
set -eu
umask 022

if [ "$(id -u):$(id -g)" != 0:0 ] || ! getent group www-data staff > /dev/null; then
  echo 'it takes root, and the groups www-data and staff' > "$SKIP_FILE"
  exit 0
fi
server=$(getent group www-data | cut -d: -f3)

printf 'property,region\na,north\nb,north\nc,north\n' > hotels.csv

# Starts afresh with public sites, and two folders to build in. The group of servers/ is www-data.
make_sites() {
  rm -rf sites plain servers
  mkdir -p sites/a/img sites/b/img sites/c plain servers
  for hotel in a b c; do echo Welcome > sites/$hotel/index.html; done
  for hotel in a b; do echo Logo > sites/$hotel/img/logo.svg; done
  chgrp www-data servers
  chmod 2755 servers
}

# build GROUP FOLDER
build() {
  sg "$1" -c "\"\$PROGRAM\" sites --hotels hotels.csv --out $2/new" > preview 2> error
}

# expect_refusal GROUP FOLDER START_OF_MESSAGE
expect_refusal() {
  code=0
  build "$1" "$2" || code=$?
  [ $code = 1 ] && [ ! -s preview ] && [ -z "$(ls -A "$2")" ] && grep -q "^hoist: $3" error \
    || { echo "expected '$3', but it exited with $code: $(cat error)"; exit 1; }
}

# expect_tree FOLDER COPY_MODE GROUP
expect_tree() {
  wrong=$(find "$1/new" ! -user root -o ! -group "$3" -o -type f -path '*/files/*' ! -perm "$2")
  [ -z "$wrong" ] || { echo "expected $2 root:$3:"; ls -ld $wrong; exit 1; }
}

# set_list PATH KIND OWNER SERVER GROUP MASK OTHERS: gives PATH an access list that names www-data.
# KIND is access or default, and each right is an octal digit.
set_list() {
  python3 - "$server" "$@" <<'END'
import os, struct, sys
server, path, kind, *rights = sys.argv[1:]
entries = zip([1, 2, 4, 16, 32], map(int, rights), [-1, int(server), -1, -1, -1])
packed = b"".join(struct.pack("<HHi", *entry) for entry in entries)
os.setxattr(path, "system.posix_acl_" + kind, struct.pack("<I", 2) + packed)
END
}

for files in root:www-data/640 root:root/644; do
  make_sites
  find sites -mindepth 1 -type d -exec chgrp www-data {} + -exec chmod 750 {} +
  find sites -type f -exec chown "${files%/*}" {} + -exec chmod "${files#*/}" {} +
  expect_refusal root plain "sites/a relies on its group, $server,"
  build www-data plain
  expect_tree plain 640 www-data
  build root servers
  expect_tree servers 640 www-data
done

# The list lets www-data read and write the file, so it shows as 660.
make_sites
chmod 600 sites/a/index.html
set_list sites/a/index.html access 6 6 0 6 0
expect_refusal root plain 'sites/a/index.html relies on its access list'

chown www-data sites/a/index.html
chmod 600 sites/a/index.html
expect_refusal root plain 'sites/a/index.html has an access list and relies on its owner'

make_sites
set_list sites/b/img access 7 5 0 5 0
expect_refusal root plain 'sites/b/img relies on its access list'

# A default list is only for the files that will be made in the folder.
make_sites
chmod 750 sites
set_list sites default 7 5 0 5 0
build root plain
expect_tree plain 640 root

make_sites
find sites -type f -exec chgrp staff {} + -exec chmod 660 {} +
expect_refusal root servers 'sites/a/.* relies on its group'
find sites -type f -exec chmod 664 {} +
build root servers
expect_tree servers 644 www-data

# The list lets just www-data write these, but they show as 664.
make_sites
for file in $(find sites -type f); do set_list "$file" access 6 6 4 6 4; done
build root plain
expect_tree plain 644 root

# The tree would inherit a default list on the folder above --out.
for rights in '7 5 5 5 0' '7 7 7 7 7'; do
  make_sites
  set_list servers default $rights
  expect_refusal root servers 'the folder above servers/new has a default .* build elsewhere$'
  "$PROGRAM" sites --hotels hotels.csv > preview
  grep -q '^After: ' preview
done

# The folder above is found however --out is spelled.
ln -s ../servers plain/link
for out in servers/new/ plain/link/new "$PWD/servers/./new"; do
  code=0
  "$PROGRAM" sites --hotels hotels.csv --out "$out" > preview 2> error || code=$?
  [ $code = 1 ] && grep -q 'build elsewhere$' error || { echo "$out: $(cat error)"; exit 1; }
done

# It wouldn't inherit that folder's own list, or a default one from higher up.
make_sites
mkdir servers/below
set_list servers default 7 5 0 5 0
set_list servers/below access 7 5 5 5 0
build root servers/below
expect_tree servers/below 644 www-data
