property,path
rome,wifi.txt
