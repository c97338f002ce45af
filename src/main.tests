// Starting and stopping the server. The scenes on other subjects are in scenes/.
import server/scenarios {
  checkpoint, run_command, send_sigterm, set_disk_fault, start, write_bytes, write_file,
}
import ./scenes/helpers {
  all_of_oak, ask_for_oak, book_oak_for_ann, cluster_file, last_line, log_in, oak, pieces, plans_in,
  send, set_clock, with_server,
}

with scenarios

test "a shutdown answers the requests that have arrived" {
  with_server(() => {
    book_oak_for_ann()
    set_disk_fault(:slow(500ms))
    for _ in 0..2 { _ = write_bytes("ann", "EXTEND 1 1m\n", 100ms) }

    send_sigterm()
    expect write_bytes("ann", "", 1s).bytes().utf8_lossy().count("OK extended=1") == 2
  })
}

test "a shutdown doesn't wait for an idle caller" {
  with_server(() => {
    log_in("ann")
    since = checkpoint()
    send_sigterm()
    expect since.exit_codes() == [0]
    expect checkpoint().at - since.at < 1000
  })
}

test "a departed researcher's bookings stay, until a new token under their name cancels them" {
  with_server(() => {
    book_oak_for_ann()
    send_sigterm()
    start(["TOKENS=bob:bob-0123456789abcdef"])
    log_in("bob")
    expect pieces(send("bob", all_of_oak)) == ["oak start=10:00Z end=11:00Z"]

    send_sigterm()
    start(["TOKENS=ann:operator-0123456789abcdef"])
    expect send("operator", "LOGIN operator-0123456789abcdef") == "OK hello ann"
    expect plans_in(send("operator", "BOOKINGS"), "BOOKING").keys() == [1]
    expect send("operator", "CANCEL 1") == "OK canceled"
    expect pieces(send("operator", all_of_oak)) == ["oak start=09:00Z end=10:00Z"]
  })
}

test "the server won't start with a lapse period that's too short or too long" {
  with_server(() => {
    send_sigterm()
    lapse = each("0s", "25h")
    refused = run_command("--listen 127.0.0.1:8090 --cluster cluster.json --lapse {lapse}")
    expect refused.exit_code == 2 and refused.stderr.contains("must be from 1s to 24h")
  })
}

test "the server won't start on a cluster that can't keep its promises" {
  with_server(() => {
    book_oak_for_ann()
    send_sigterm()

    write_file("cluster.json", cluster_file([
      each(oak.replace("64", "63"), oak.replace("oak", "yew")),
    ]))
    refused = run_command("--listen 127.0.0.1:8090 --cluster cluster.json")
    expect refused.exit_code == 2 and refused.stderr.contains("too small for its bookings")

    write_file("cluster.json", cluster_file([oak]))
    start([])
    log_in("ann-later")
    expect last_line(send("ann-later", "BOOKINGS")) == "OK bookings=1"
  })
}

test "a fast clock lets a shrunken cluster through, until a restart once it's right" {
  with_server(() => {
    book_oak_for_ann()
    set_clock("2031-03-01T09:00:00Z")
    send_sigterm()
    write_file("cluster.json", cluster_file([oak.replace("64", "32")]))
    start([])

    set_clock("2027-03-01T08:57:30Z")
    log_in("ann-later")
    expect send("ann-later", "BOOKINGS").contains(" processors=64 ")
    send_sigterm()
    expect run_command("--listen 127.0.0.1:8090 --cluster cluster.json").exit_code == 2
  })
}

test "the server starts on a full disk, and still lists bookings" {
  with_server(() => {
    book_oak_for_ann()
    send_sigterm()
    set_disk_fault(:full)
    start([])
    ask_for_oak("ann-later")
    expect last_line(send("ann-later", "BOOKINGS")) == "OK bookings=1"
    expect send("ann-later", "ACCEPT 1").starts_with("ERR down ")
  })
}
