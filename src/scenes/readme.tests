// The example in README.md runs as it's shown.
import server/scenarios { start, write_file }
import ./helpers { send, with_server }

with scenarios

const readme: Str = embed "../../README.md"
const projects_cluster: [u8] = embed "../../cluster.json"

test "each line of README.md's example gets the reply that's shown" {
  with_server(flags: ["--lapse", "1h"], () => {
    write_file("cluster.json", projects_cluster)
    start([])

    exchanges = readme.split_text("\n    > ").list()[1..]
    expect exchanges.last() is some(last) and last.starts_with("QUIT\n")
    for exchange in exchanges {
      (shown, _) = exchange.cut_text("\n\n")
      (request, some(reply)) = shown.cut_text("\n    ") else panic("a request has a reply")
      expect send("ann", request) == reply.replace("\n    ", "\n")
    }
  })
}
