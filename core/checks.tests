fn accepts(options: [Text]) -> Bool {
  table = Table(
    [
      Choice.exactly_one("version", ["v2", "v1"]),
      Choice.at_most_one("compression", ["zstd", "gzip"]),
      Choice.any_number("extensions", ["push", "ping", "rare"]),
    ],
    [:requires("zstd", ["v2"]), :excludes("push", "v1")],
  )
  common: List<Text> = ["v2", "v1", "zstd", "gzip", "push", "ping", "warp"]
  parties = [Party("ann", common + ["rare"]), Party("bo", common, insists: ["ping"])]
  is_acceptable(Agreement(Map.of(options, option => (copy option, Text())), Map()), table, parties)
}

test accepts {
  ["v1", "ping"]                 => true
  ["v2", "zstd", "push", "ping"] => true
  ["v1", "ping", "warp"]         => false  // The table doesn't declare warp.
  ["v1", "ping", "rare"]         => false  // Bo doesn't support rare.
  ["v1"]                         => false  // Bo insists on ping.
  ["ping"]                       => false
  ["v2", "v1", "ping"]           => false
  ["v2", "zstd", "gzip", "ping"] => false
  ["v1", "zstd", "ping"]         => false
  ["v1", "push", "ping"]         => false
}
