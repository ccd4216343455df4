stet 55 sha384:26ddffcae810c9e652173bd82c143449b901fbec22662ef3d37be99e9c436ea6b13803723d2f2c6d0cbd96cded67af8a

// All that this program may access. If its code needs more, stet check says what to add.
limits src/main.stet
  may read args
  // Restoring builds its output under a temporary name in the folder of --out, and a limit can't name
  // that folder. So the next lines limit which modules can write instead.
  may edit anything
  only src/saving, src/removal, src/permissions, src/draft may use files except files.read
  only src/main, src/removal may use src/saving.stet
  only src/main may use src/removal.stet
  only src/saving may use src/permissions.stet
