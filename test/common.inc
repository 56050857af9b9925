# Helpers for the scripts beside this file.

# Prints a checksum and a name for each file below a folder.
fingerprint() {
  (cd "$1" && find . -type f -exec cksum {} + | LC_ALL=C sort)
}

# expect_same_site PROPERTY REGION: lays new/'s three layers over each other, with nothing of the
# program's, and compares the result with the hotel's own site.
expect_same_site() {
  rm -rf merged
  mkdir merged
  for layer in chain "regions/$2" "properties/$1"; do
    if [ -d "new/$layer/hidden" ]; then
      (cd "new/$layer/hidden" && find . -type f -print0) | (cd merged && xargs -0 rm)
      find merged -mindepth 1 -type d -empty -delete
    fi
    if [ -d "new/$layer/files" ]; then cp -R "new/$layer/files/." merged; fi
  done
  [ "$(fingerprint merged)" = "$(fingerprint "sites/$1")" ] || { echo "$1's site changed"; exit 1; }
}
