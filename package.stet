stet 55 sha384:26ddffcae810c9e652173bd82c143449b901fbec22662ef3d37be99e9c436ea6b13803723d2f2c6d0cbd96cded67af8a

// The build is the user's own command, and has all of the user's rights.
limits src/main.stet
  may read args
  // The keeper opens the build's terminals by their names.
  may edit $--log, /dev/pts
  may run anything
  only src/build, src/keeper may use exec.any_program
  // src/notices only opens standard error.
  only src/build, src/keeper, src/notices may use programs
