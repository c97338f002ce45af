// Handles one connection: it signs the caller in, and then answers each line.
import error
import net
import tasks
import server/auth
import server/auth_throttle
import server/config
import server/listener
import server/slots
import ./backlog
import ./commands { Lab }
import ./doubts
import ./inbox { Inbox, max_line_size, max_line_time }
import ./intake
import ./negotiation { Negotiation }
import ./newcomers
import ./protocol
import ./refusal { Refusal }
import ./replies
import ./turns

// How long a silent caller stays connected after their offers have lapsed.
const patience = 15m

// Everyone shares the server's connections and memory, so nobody may take them all.
const connections_each = slots.Limit { name: "connections", max_per_key: 64 }

pub const options: listener.Options = listener.Options {
  request_read_timeout: max_line_time,
  shutdown_timeout: 4s,
  files_per_connection: 0,
  // This holds the largest round of offers, and the lines that are waiting behind it.
  memory_per_connection: (200 << 10) + backlog.max_size,
}

pub fn handle_connection(edit connection: listener.Connection, lab: Lab, tokens: config.Tokens) {
  // Every request is run for whoever signed in, and is the one on the line that was just read.
  claim before commands.run(_, caller, _, _) {
    last identify returned known and known.user == caller.user
  }

  claim never uses commands.run except [answer]
  claim before answer(_, _, _, _, _, line) { last Inbox.next_line returned sent and sent == line }

  // The offers' numbers never start again.
  claim Negotiation.new.calls.size <= 1

  // The offers have had their chance to lapse since that line arrived.
  claim before commands.run(_, _, _, _) {
    after Inbox.next_line returned _ { Negotiation.note_silence(lapse: lab.lapse) called }
  }

  claim before commands.run(_, _, given, _) {
    last Negotiation.note_silence(noted, _, _) returned _ and identical(given, noted)
  }

  // A listing is only given once the changes that came before it have been waited for, and none is
  // in doubt.
  claim before commands.run(_, caller, _, request) {
    request is not :bookings
      or after Inbox.next_line returned _ {
        turns.wait_for_earlier_changes returned true
          and doubts.remain_for(owner: caller.user) returned false
      }
  }

  // After a change that may or may not have been saved, nothing more is run.
  claim before commands.run(_, _, _, _) { not commands.run failed error.Error }

  newcomers.note_arrival()
  connection.mark_idle()  // A shutdown doesn't wait for a caller who hasn't sent anything.
  first_line = connection.read_line(max_line_size).utf8_lossy()
  caller = identify(connection.socket, first_line, tokens) catch refusal {
    // The caller may be speaking another protocol, so its later lines mustn't be read.
    return connection.send(replies.refused(refusal))
  }

  slots.try_run(connections_each, caller.user, () => converse(edit connection, lab, caller))
    else connection.send(replies.refused(:busy))
}

fn converse(edit connection: listener.Connection, lab: Lab, caller: auth.VerifiedUser) {
  inbox = Inbox(caller.user)
  connection.send("OK hello {caller.user}\n")
  connection.idle_timeout = lab.lapse + patience
  socket = copy connection.socket
  var negotiation = Negotiation()
  loop {
    silent_since = Clock.monotonic()
    line = inbox.next_line(edit connection)
    negotiation.note_silence(Clock.monotonic() - silent_since, lab.lapse)
    if protocol.is_quit(line) { return connection.send("OK bye\n") }
    tasks.cancel_when(
      () => answer(edit connection, inbox, lab, caller, edit negotiation, line),
      () => intake.read_ahead(inbox.key, socket),
    ) catch error.Error(failure) {
      // Closing withdraws the offers, so that a job which was saved after all isn't booked twice.
      Log.line("can't save a change: {failure}")
      return connection.send(replies.refused(:down))
    }
  }
}

fn answer(
  edit connection: listener.Connection,
  inbox: Inbox,
  lab: Lab,
  caller: auth.VerifiedUser,
  edit negotiation: Negotiation,
  line: Str,
) {
  // The request that's run is the one on this line.
  claim before commands.run(_, _, _, request) {
    last protocol.parse(text) returned parsed and parsed == request and text == line
  }

  reply = {
    request = protocol.parse(line)
    turns.run(caller.user, inbox.key, request, () => {
      commands.run(lab, caller, edit negotiation, request)
    })
  } catch Refusal(refusal) {
    replies.refused(refusal)
  }

  inbox.note_answered()
  connection.send(reply)
  connection.flush()  // A confirmation mustn't wait for the requests that are behind it.
}

fn identify(socket: net.Conn, line: Str, tokens: config.Tokens) -> auth.VerifiedUser {
  token = protocol.parse_login(line) else fail Refusal.login
  match auth_throttle.verify_token_text(socket, token, tokens) {
    :valid(_) => {}
    :invalid => fail Refusal.login
    :try_later => fail Refusal.busy
  }

  // That check limits guesses, but only gives a name, and the store wants evidence of who a change
  // is for. There are no sessions, so the stamp isn't used.
  evidence = auth.verify_token_text(token, tokens) else fail Refusal.login
  evidence.with_stamp("")
}

pub fn send_goodbye(socket: net.Conn, reason: listener.EndReason) {
  match reason {
    :full => _ = Net.write(socket, replies.refused(:busy))
    :too_long => _ = Net.write(socket, replies.refused(:long))
    :draining | :idle | :stopped(_) | :closed | :aborted => {}
  }
}
