stet 55 sha384:26ddffcae810c9e652173bd82c143449b901fbec22662ef3d37be99e9c436ea6b13803723d2f2c6d0cbd96cded67af8a

// All that this program may access. If its code needs more, stet check says what to add.
limits src/main.stet
  may listen on ($HOST or 127.0.0.1):($PORT or 8080)
  may connect to $DATABASE_URL

  // One file says who can reach accounts and figures, and one saves final statements.
  only src/access may use server/tables
  only src/finals may use src/access.final_statements
  nobody may use db.unchecked

  // Only the modules that prove what a statement shows can make one.
  only src/consolidation, src/totals may use src/profit_table.ProfitTable.new

  // The library's callers go by what sign-in read before the body came, which may have been revoked.
  nobody may use http.SignedIn.admit, http.Staff.admit, http.MaybeStaff.admit
  nobody may use http.IfSignedIn.admit, verbs.HasRole.admit
