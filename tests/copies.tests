// Worked examples of messages that arrive more than once, written as a user of the package would.

import negotiate { Choice, Outcome, Party, Table, settle }

const all_options: List<Text> = ["v3", "v2", "push", "batch"]

fn outcome_of(entries: [Party]) -> Outcome {
  table = Table(
    [
      Choice.exactly_one("version", ["v3", "v2"]),
      Choice.setting("frame", 512, 16_777_215, default: 16_384),
      Choice.any_number("extensions", ["push", "batch"]),
    ],
    [:requires_at_least("v3", "frame", 4_096), :excludes("push", "batch")],
  )

  settle(table, entries, leader: "server")
}

fn refusal_of(entries: [Party]) -> Text? {
  _ = outcome_of(entries) catch e { return "{e}" }
  none
}

fn server(supports: [Text] = all_options, prefers: [Text] = ["batch"]) -> Party {
  Party("server", supports, prefers)
    .with_range("frame", 512, 1_000_000)
    .with_target("frame", 1_000_000)
}

fn client(supports: [Text] = all_options, insists: [Text] = []) -> Party {
  Party("client", supports, insists: insists).with_range("frame", 512, 1_400)
}

test "a message that arrives twice counts once" {
  outcome = outcome_of([client(), server(), client()])
  :agreed(agreement) = outcome else panic("they should agree")
  reason = try agreement.why_not_target("frame")
  expect "{agreement}" == "v2, frame 1400, batch"
  expect "{reason}" == "client accepts frame at most 1400"
  expect outcome == outcome_of([client(), server()])
}

test "the leader's message may be repeated" {
  expect outcome_of([server(), server(), client(), server()]) == outcome_of([client(), server()])
}

test "copies may list options in any order, twice, and among made-up ones" {
  first = client(["v3", "v2", "push", "batch", "x-1a"])
  second = client(["batch", "x-7f", "push", "v2", "v3", "v2"])
  expect outcome_of([first, server(), second]) == outcome_of([client(), server()])
}

test "a clash names a repeated party once" {
  insisting = client(insists: ["v3"])
  :clash(clash) = outcome_of([insisting, insisting, server()]) else panic("they should clash")
  expect "{clash}"
    == "client accepts frame at most 1400; v3 requires frame at least 4096; client insists on v3"
  expect clash.parties() == ["client"]
}

test "entries of one name that support different options are refused, in either order" {
  lacking = client(["v3", "v2", "batch"])
  expect refusal_of([client(), server(), lacking]) == "two parties are named client"
  expect refusal_of([lacking, server(), client()]) == "two parties are named client"
}

test "the error doesn't name a party that was only repeated" {
  expect refusal_of([client(), client(), server(), server(["v2", "push", "batch"])])
    == "two parties are named server"
}

test "a missing leader is refused among copies too" {
  expect refusal_of([client(), client()]) == "the leader, server, isn't one of the parties"
}

test "1,000 clients that each arrive 20 times are each named once" {
  clients = List.filled_by(1_000, at => Party { ..client(), name: "client{at}" })
  var entries = List<Party>()
  for _ in 0..20 { entries.append([server()] + clients) }

  :agreed(agreement) = outcome_of(entries) else panic("they should agree")
  reason = try agreement.why_not_target("frame")
  expect "{agreement}" == "v2, frame 1400, batch"
  expect reason.causes
    == [:accepts_at_most("frame", 1_400, clients.map(party => party.name).sorted())]
}

// Keeping the first of these would give one outcome in one order, and another in the other.
test "entries that insist on or accept different things are refused, in either order" {
  other = each(
    client(insists: ["push"]),
    client(insists: ["x-1a"]),
    client().with_range("frame", 512, 9_000),
    Party("client", all_options),
  )

  expect outcome_of([other, server()]) != outcome_of([client(), server()])
  expect refusal_of([client(), server(), other]) == "two parties are named client"
  expect refusal_of([other, server(), client()]) == "two parties are named client"
}

test "a leader's entries that want different things are refused, in either order" {
  other = each(server(prefers: ["push"]), server().with_target("frame", 600))
  expect outcome_of([client(), other]) != outcome_of([client(), server()])
  expect refusal_of([server(), client(), other]) == "two parties are named server"
  expect refusal_of([other, client(), server()]) == "two parties are named server"
}

test "entries may differ in what never counts" {
  other = each(
    Party { ..client(), prefers: ["push"] },
    client().with_target("frame", 600),
    client().with_range("x-1a", 1, 2),
    server().with_target("x-1a", 1),
    server(prefers: ["x-1a", "batch", "batch"]),
    server(prefers: ["v3", "batch", "push"]),
  )

  expect outcome_of([client(), server(), other]) == outcome_of([client(), server()])
  expect outcome_of([other, client(), server()]) == outcome_of([client(), server()])
}

test "giving no range or target is the same as giving the default" {
  silent = Party("server", all_options)
  explicit = silent.with_range("frame", 16_384, 16_384).with_target("frame", 16_384)
  expect outcome_of([explicit, silent]) == outcome_of([silent])
}

test "different support and a missing leader are reported before any other difference" {
  clients = [client(), client(insists: ["push"])]
  expect refusal_of(clients + [server(), server(["v2"])]) == "two parties are named server"
  expect refusal_of(clients) == "the leader, server, isn't one of the parties"
}
