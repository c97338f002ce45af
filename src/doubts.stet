// Remembers who has a change that may or may not have been saved. The saved state then lacks it,
// but a restart may bring it back. That lasts until the store has recovered, or has been opened
// again, so none of this is saved.
import error
import tasks
import server/rules
import ./refusal { Refusal }
import ./state { database }

// Runs a request that may make a change for this owner.
pub fn watch(owner: Str, request: fn() -> Text fails Refusal | error.Error) -> Text {
  // If this change breaks the store again, the doubts that it had got over mustn't seem to remain.
  try_to_settle()
  doubt = Doubt { owner }
  reply = request() catch failure {
    is_certain = match failure {
      Refusal(_) => true
      error.Error(e) => e.had_no_effect()
    }

    if is_certain { doubt.cancel_cleanup() }
    fail failure
  }

  doubt.cancel_cleanup()
  reply
}

// It's raised by a cleanup, since a request that's stopped while it saves is in doubt too.
unique type Doubt { owner: Text } cleanup Doubts.raise(owner)

// Whether the owner has a change that's in doubt, once the store has had this long to settle it.
pub fn remain_for(owner: Str, timeout: Duration) -> Bool {
  if Doubts.has(owner) { tasks.limit_waits(timeout, try_to_settle) }
  Doubts.has(owner)
}

// The store only tries to recover when it's given a change, so run this in the background.
pub fn keep_settling() {
  while tasks.sleep(1s) is :woke { try_to_settle() }
}

// The store refuses every change, even an empty one, until its files agree with its state.
pub fn try_to_settle() {
  latest = Doubts.latest() else return
  database.change(rules.no_caller(), (state, _) => {
    claim identical(state, old state)
  }) catch _ {
    return
  }

  Doubts.settle_through(latest)
}

pub shared port Doubts = Register { raise, has, latest, settle_through }

default Doubts = Register {}

// Doubts are numbered, since one may be raised while the store is settling the others.
type Register { last_by_owner: Map<Text, Int> = Map(), last_number: Int = 0 }

fn Register.raise(edit self, owner: Str) {
  @last_number += 1
  @last_by_owner[owner] = @last_number
}

fn Register.has(self, owner: Str) -> Bool { @last_by_owner.has(owner) }

fn Register.latest(self) -> Int? { @last_by_owner.values().max() }

fn Register.settle_through(edit self, number: Int) {
  @last_by_owner.retain((_, last) => last > number)
}
