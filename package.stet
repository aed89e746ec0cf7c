stet 55 sha384:26ddffcae810c9e652173bd82c143449b901fbec22662ef3d37be99e9c436ea6b13803723d2f2c6d0cbd96cded67af8a

// All that this program may access. If its code needs more, stet check says what to add.
limits src/main.stet
  may read args

  // A search never sees the withheld digits. It can only be started through src/subject, on numbers
  // that main has had cut short.
  only src/subject may use src/pslq.search, src/pslq.search_briefly, src/pslq.search_onward
  only src/subject may use src/pslq.search_coarsely
  only src/subject may use src/lean.stet, src/guess.stet
  only src/main may use src/subject.withhold

  // The exact check only takes a Constant, and the only ones are those that main has read.
  only src/main may use src/input.parse, src/input.with_list
