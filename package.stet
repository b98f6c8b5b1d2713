stet 55 sha384:26ddffcae810c9e652173bd82c143449b901fbec22662ef3d37be99e9c436ea6b13803723d2f2c6d0cbd96cded67af8a

// The build is the user's own command, and has all of the user's rights.
limits src/main.stet
  may read args
  may edit $--log
  may run anything
  only src/build may use exec.any_program
  // src/notices only opens standard error.
  only src/build, src/notices may use programs
