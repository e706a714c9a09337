stet 55 sha384:26ddffcae810c9e652173bd82c143449b901fbec22662ef3d37be99e9c436ea6b13803723d2f2c6d0cbd96cded67af8a

// All that this program may access. If its code needs more, stet check says what to add.
limits src/main.stet
  may listen on ($HOST or 127.0.0.1):($PORT or 8080)
  may connect to $DATABASE_URL

  // One file says which rows a statement can reach. Plain SQL can reach any.
  only src/access may use server/tables
  nobody may use db.unchecked

  // Only a move reaches into another crew's log.
  only src/moves may use src/access.stints_of_any_crew, src/access.bins_of_any_crew

  // Writes take turns with a closing in one way.
  only src/waiting may use src/access.closing_turn
  only src/closing may use src/waiting.pause_writes

  // A day's sheets have everyone's pay, so they only go to the routes whose claims say who sees it.
  only src/closing, src/pay, src/report may use src/pricing.work_out, src/pricing.for_each_payday

  // An entry may wait and be run again, so its handler can't take its time from the clock.
  only src/access, src/closing, src/pay, src/report, deps/server may use Clock.now
