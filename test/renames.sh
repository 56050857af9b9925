#!/bin/sh
# A page or its folder is moved at many moments of a build, among 2,000 other files on a real disk.
set -eu

printf 'property,region\nh0,north\n' > hotels.csv
echo property,path > marks.csv
mkdir -p sites/h0/menu tree/chain tree/regions/north tree/properties/h0
echo Red > sites/h0/menu/wine.html
for photo in $(seq 0 1999); do echo $photo > sites/h0/a$photo.jpg; done
cp -R sites/h0 tree/properties/h0/files

python3 - <<'END'
import os, shutil, subprocess, time

lists = ["--hotels", "hotels.csv", "--marks", "marks.csv"]
edits = [
    (["sites"], "sites/h0", "menu", "menus"),
    (["sites"], "sites/h0", "menu/wine.html", "wine.html"),
    (["tree", "--layered", "hotels.csv"], "tree/properties/h0/files", "menu", "menus"),
]
for source, site, old, new in edits:
    # Writing a tree is slow, and its preview says what's in it, so most tries only preview.
    for moment in range(100):
        out = ["--out", "new"] if moment % 25 == 10 else []
        run = subprocess.Popen([os.environ["PROGRAM"], *source, *lists, *out],
                               stdout=subprocess.PIPE, stderr=subprocess.PIPE, text=True)
        time.sleep(moment * 0.00015)
        os.rename(f"{site}/{old}", f"{site}/{new}")
        preview, error = run.communicate()
        os.rename(f"{site}/{new}", f"{site}/{old}")
        if run.returncode != 0:
            assert run.returncode == 1 and not os.path.exists("new"), error
            assert error.startswith(f"hoist: {site}/") and "changed" in error, error
            continue

        assert "wine.html  (4 bytes" in preview, f"moving {site}/{old} lost the page"
        if out:
            assert any("wine.html" in files for _, _, files in os.walk("new"))
            shutil.rmtree("new")
END
