stet 55 sha384:26ddffcae810c9e652173bd82c143449b901fbec22662ef3d37be99e9c436ea6b13803723d2f2c6d0cbd96cded67af8a

// All that this program may access. If its code needs more, stet check says what to add.
limits src/main.stet
  // It reads just $1, the lists and the attributes of the folder above $--out, but a limit has no
  // way to name that folder. Check warns that it may be edited too, which it never is.
  may read anything
  may edit $--out
  only src/builder may use ProcessControl.umask
  // A bare walk can miss what's moved meanwhile.
  only src/listing may use io.Folder.walk
