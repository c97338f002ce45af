stet 55 sha384:26ddffcae810c9e652173bd82c143449b901fbec22662ef3d37be99e9c436ea6b13803723d2f2c6d0cbd96cded67af8a

// All that this program may access. If its code needs more, stet check says what to add.
limits src/main.stet
  may listen on $--listen
  may read $BACKUP_SENT, $--cluster
  may edit $--data, data
  // Sign-in limits guesses at a token itself.
  only src/talk may use auth.verify_token_text
  // The operator's file is the only source of machines.
  only src/main may use src/state.State.set_cluster
  // The store's rules are proved for every change, and know who really made it.
  nobody may use saved_state.Tx.skip_proof, saved_state.Tx.act_for, auth.any_sign_in_as
  // A change that returns has been saved.
  nobody may use saved_state.Tx.rollback, saved_state.Tx.dry_run
