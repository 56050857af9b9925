property,region
bergen,north
oslo,north
tromso,north
bari,south
rome,south
