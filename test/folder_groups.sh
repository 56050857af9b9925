#!/bin/sh
# Builds in a set-group-ID folder of www-data's. Root without CAP_FSETID stands for a builder who
# isn't in that group.
set -eu
umask 022

if [ "$(id -u):$(id -g)" != 0:0 ] || ! getent group www-data > /dev/null \
  || ! setpriv --bounding-set=-fsetid true; then
  echo 'it takes root, setpriv and the group www-data' > "$SKIP_FILE"
  exit 0
fi

printf 'property,region\na,north\nb,north\nc,north\nd,north\n' > hotels.csv
mkdir -p sites/a/menu/old sites/b/menu sites/c/menu sites/d srv
for hotel in a b c; do echo Red > sites/$hotel/menu/wine.html; done
echo White > sites/a/menu/old/wine.html
chgrp www-data srv
chmod 2755 srv

for mask in 022 077; do
  rm -rf srv/new
  (umask $mask && setpriv --bounding-set=-fsetid "$PROGRAM" sites --hotels hotels.csv --out srv/new > preview)
  wrong=$(find srv/new ! -group www-data -o -type d ! -perm 2755)
  [ -z "$wrong" ] || { echo "with the umask $mask:"; ls -ld $wrong; exit 1; }
done

# Whoever builds, and wherever, each folder has to be just what that builder's own mkdir makes there
# with the umask 022. So what's added to any of them later gets the same group.
echo property,path > marks.csv
mv srv/new tree
for builder in env 'setpriv --bounding-set=-fsetid' 'setpriv --bounding-set=-fsetid --groups=www-data'; do
  for above in 755 2755 2700 2777 3775; do
    for source in sites 'tree --layered hotels.csv'; do
      for mask in 000 027 077; do
        rm -rf srv/new srv/by_hand
        chmod 0$(printf %04d $above) srv
        $builder mkdir srv/by_hand
        (umask $mask && $builder "$PROGRAM" $source --hotels hotels.csv --marks marks.csv --out srv/new > preview)
        [ "$(find srv/new -type d -printf '%m %u:%g\n' | sort -u)" = "$(stat -c '%a %U:%G' srv/by_hand)" ] \
          || { echo "$builder, from $source, in a $above folder, with the umask $mask"; exit 1; }
      done
    done
  done
done
