stet 55 sha384:26ddffcae810c9e652173bd82c143449b901fbec22662ef3d37be99e9c436ea6b13803723d2f2c6d0cbd96cded67af8a

// The user chooses the program, and the list may name a file anywhere. Only the journal is
// written.
limits src/main.stet
  may read anything
  may edit $--journal
  may run anything
  only src/jobs may use programs, system.any_path, exec.any_program
