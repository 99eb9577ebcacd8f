stet 55 sha384:26ddffcae810c9e652173bd82c143449b901fbec22662ef3d37be99e9c436ea6b13803723d2f2c6d0cbd96cded67af8a

// All that this program may access.
limits src/main.stet
  may listen on ($HOST or 127.0.0.1):($PORT or 8080)
  may connect to $DATABASE_URL

  // One file says which rows a statement can reach. Plain SQL can reach any.
  only src/access may use server/tables
  nobody may use db.unchecked

  // Reports get these tables only as they're joined to the entries that the caller may read.
  only src/joins may use src/access.related

  // Interruptions are only ever worked out from events.
  only src/interruptions may use src/access.Turn.interruptions, src/access.Turn.outdated

  // Every town and street is matched by one rule.
  only src/places may use unicode.name_key

  // Only catching up at startup takes a turn without an engineer.
  only src/access, src/interruptions may use src/access.take_turn
