stet 55 sha384:26ddffcae810c9e652173bd82c143449b901fbec22662ef3d37be99e9c436ea6b13803723d2f2c6d0cbd96cded67af8a

// All that this program may access. If its code needs more, stet check says what to add.
limits src/main.stet
  may listen on ($HOST or 127.0.0.1):($PORT or 8080)
  may read $BACKUP_SENT
  // `including` lets an operator link a subfolder to another disk, which they name in MORE_DATA.
  may edit ($DATA or data) including $MORE_DATA
  // The rules take these three as a maintainer's decision, so no other module's routes may call them.
  only src/expectations may use src/state.State.accept, src/state.State.remove_test
  only src/expectations may use src/state.State.rename_test
  // These two rearrange every test, and a removed platform's expectations are gone for good.
  only src/platforms may use src/state.State.remove_node, src/state.State.edit_node
  // No route may opt out of the proofs of `State.rules`.
  nobody may use saved_state.Tx.skip_proof
