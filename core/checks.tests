import ./outcomes { Settled }

fn accepts(options: [Text]) -> Bool {
  table = Table(
    [
      Choice.exactly_one("version", ["v2", "v1"]),
      Choice.at_most_one("compression", ["zstd", "gzip"]),
      Choice.any_number("extensions", ["push", "ping", "rare"]),
    ],
    [:requires("zstd", ["v2"]), :excludes("push", "v1")],
  )
  common: List<Text> = ["v2", "v1", "zstd", "gzip", "push", "ping", "warp"]
  parties = [Party("ann", common + ["rare"]), Party("bo", common, insists: ["ping"])]
  is_acceptable(Agreement(Map.of(options, option => (copy option, Text())), Map()), table, parties)
}

test accepts {
  ["v1", "ping"]                 => true
  ["v2", "zstd", "push", "ping"] => true
  ["v1", "ping", "warp"]         => false  // The table doesn't declare warp.
  ["v1", "ping", "rare"]         => false  // Bo doesn't support rare.
  ["v1"]                         => false  // Bo insists on ping.
  ["ping"]                       => false
  ["v2", "v1", "ping"]           => false
  ["v2", "zstd", "gzip", "ping"] => false
  ["v1", "zstd", "ping"]         => false
  ["v1", "push", "ping"]         => false
}

fn accepts_value(value: Int?, party: Party) -> Bool {
  table = Table([Choice.setting("frame", 1, 100, default: 10)])
  var settings = Map<Text, Settled>()
  if value is some(number) {
    settings["frame"] = Settled { value: number, options_before: 0 }
  }

  is_acceptable(Agreement(Map(), Map(), settings), table, [party])
}

test "a value has to be there, and in the table's range and each party's" {
  value = each(0, 1, 4, 5, 9, 10, 11, 20, 21, 100, 101)
  old_party = Party("ann", [])
  expect accepts_value(value, old_party) == (value == 10)
  expect accepts_value(value, old_party.with_range("frame", 5, 20)) == (5 <= value <= 20)
  expect accepts_value(value, old_party.with_range("frame", -5, 500)) == (1 <= value <= 100)
  expect not accepts_value(none, old_party)
}
