stet 55 sha384:26ddffcae810c9e652173bd82c143449b901fbec22662ef3d37be99e9c436ea6b13803723d2f2c6d0cbd96cded67af8a

// All that this program may access. If its code needs more, stet check says what to add.
limits src/main.stet
  may listen on ($HOST or 127.0.0.1):($PORT or 8080)
  may read $BACKUP_SENT
  // `including` lets an operator link a subfolder to another disk, which they name in MORE_DATA.
  may edit ($DATA or data) including $MORE_DATA
  may connect to $RELAY_URL
  // The lamp is only ever lit for an exposure or as the focus light, and only by the timer.
  only src/lamp may use src/relay.Relay.turn_on
  only src/timer may use src/runner.carry_out_run, src/focus.stet
  only src/lifecycle may use src/timer.work
  only src/runner may use src/lamp.expose
  only src/focus may use src/lamp.light_up
  // The store's upkeep can hold up every task, so only the timer lets it run, while the lamp is dark.
  nobody may use saved_state.Database.upkeep
  only src/upkeep may use saved_state.run_maintenance
  only src/timer, src/runner may use src/upkeep.resume
  // One module decides what counts as a clean exit.
  only src/lifecycle may use src/crash_mark.stet
  // No change to the stored data is let off the proofs of its rules.
  nobody may use saved_state.Tx.skip_proof
