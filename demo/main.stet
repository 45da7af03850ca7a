// A client, a server and an old proxy between them settle how to talk. Then the client insists on
// more than the proxy can do.

import negotiate { Choice, Party, Table, settle }

fn main() {
  table = Table(
    [
      Choice.exactly_one("version", ["v3", "v2", "v1"]),
      Choice.exactly_one("encoding", ["cbor", "json"]),
      Choice.any_number("extensions", ["push", "batch", "stream"]),
    ],
    [:requires("v3", ["cbor"]), :requires("stream", ["v3"]), :excludes("push", "batch")],
  )

  everything = table.choices.flat_map(choice => choice.options)
  server = Party("server", supports: everything, prefers: ["batch"])
  proxy = Party("proxy", supports: everything.filter(option => option != "cbor"))
  var client = Party("client", supports: everything + ["x-trace"])
  report(table, [client, proxy, server])

  client.insists.add("stream")
  report(table, [client, proxy, server])
}

fn report(table: Table, parties: [Party]) {
  match settle(table, parties, leader: "server") {
    :agreed(agreement) => {
      Console.print("Agreed on {agreement}")
      for option, reason in agreement.left_out { Console.print("  without {option}: {reason}") }
    }
    :clash(clash) => {
      Console.print("No agreement between {clash.parties().join(" and ")}")
      for cause in clash.causes { Console.print("  {cause}") }
    }
  }
}
