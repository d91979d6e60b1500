stet 55 sha384:26ddffcae810c9e652173bd82c143449b901fbec22662ef3d37be99e9c436ea6b13803723d2f2c6d0cbd96cded67af8a

// All that this program may access. If its code needs more, stet check says what to add.
limits src/main.stet
  // Only the root is edited, as the claims in src/main.stet show. Under a narrower line the runtime
  // looks `..` up from /, so one closed folder would hide the lists, journals and locks below it.
  may edit anything
  // src/nesting.stet locks the folders above the root, and looks in each for a journal. Those go up
  // to /, so no list could be narrower. The claims there and in src/main.stet rule out other reads.
  may read anything
