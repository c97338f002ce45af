// The saved bookings. Only this module can change them.
import server/saved_state
import server/store
import ./plan { Plan }
import ./units { Minute }

pub type BookingId = distinct Int

// A booking's owner, and its id.
type Key = (Text, BookingId)

pub type State { bookings: store.Table<Key, Plan> = store.Table() }

pub State is store.Tables

pub const database = saved_state.Database<State>.new()

pub State is saved_state.Stored {
  fn rules(before: State, after: State, edit tx: saved_state.Tx) {
    none_moved = after.bookings.all_changes(
      before.bookings,
      (_, was, now) => was is none or now is none or was == now,
    )
    tx.guard_rule("a booking is never moved", none_moved)
  }
}

// The owner's bookings that haven't ended, oldest first.
pub fn State.bookings_of(self, owner: Str, now: Minute) -> List<(BookingId, Plan)> {
  owned = @bookings.all().under(owner).to_list()
  owned.filter_map(((key, plan)) => if plan.has_ended(now) { none } else { (key.1, plan) })
}
