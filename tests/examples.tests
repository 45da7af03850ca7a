// Worked examples, written as a user of the package would.

import negotiate { Choice, Party, Reason, Rule, Table, settle }
import ./expected { agreement_of, clash_of }

fn protocol() -> Table {
  Table(
    [
      Choice.exactly_one("version", ["v3", "v2", "v1"]),
      Choice.exactly_one("encoding", ["cbor", "json"]),
      Choice.at_most_one("compression", ["zstd", "gzip"]),
      Choice.any_number("extensions", ["push", "batch", "resume"]),
    ],
    [
      :requires("v3", ["cbor"]),
      :requires("zstd", ["v2", "v3"]),
      :requires("push", ["resume"]),
      :excludes("push", "batch"),
    ],
  )
}

const everything: List<Text> = [
  "v3", "v2", "v1", "cbor", "json", "zstd", "gzip", "push", "batch", "resume",
]

fn all_but(missing: [Text]) -> List<Text> { everything.filter(option => not missing.has(option)) }

test "with no preferences, the table's order decides" {
  agreement = agreement_of(protocol(), [Party("ann", everything), Party("bo", everything)])
  expect agreement.options() == ["v3", "cbor", "zstd", "push", "resume"]
  expect agreement.has("push") and not agreement.has("batch")
  expect agreement.chosen("version") == "v3" and agreement.chosen("extensions") == "push"
}

test "only the leader's preferences count" {
  parties = [
    Party("ann", everything, prefers: ["v2", "json", "batch"]),
    Party("bo", everything, prefers: ["v1"]),
  ]
  expect agreement_of(protocol(), parties, leader: "ann").options()
    == ["v2", "json", "zstd", "batch", "resume"]
  expect agreement_of(protocol(), parties, leader: "bo").options()
    == ["v1", "cbor", "gzip", "push", "resume"]
}

test "an earlier choice wins over a preference in a later one" {
  agreement = agreement_of(protocol(), [Party("ann", everything, prefers: ["json", "v3"])])
  expect agreement.chosen("version") == "v3" and agreement.chosen("encoding") == "cbor"
}

test "a version is given up when a later choice can't be made with it" {
  agreement = agreement_of(protocol(), [Party("ann", everything), Party("bo", all_but(["cbor"]))])
  expect agreement.chosen("version") == "v2" and agreement.chosen("encoding") == "json"
}

test "what anyone insists on wins over what the leader prefers" {
  parties = [Party("ann", everything, prefers: ["v1"]), Party("bo", everything, insists: ["zstd"])]
  expect agreement_of(protocol(), parties).options() == ["v3", "cbor", "zstd", "push", "resume"]
}

test "a party can insist on any one of several, through an extension that everyone supports" {
  table = Table(
    [
      Choice.exactly_one("cipher", ["plain", "aes", "chacha"]),
      Choice.any_number("demands", ["encrypted"]),
    ],
    [:requires("encrypted", ["aes", "chacha"])],
  )
  ann = Party("ann", ["plain", "aes", "chacha", "encrypted"], insists: ["encrypted"])
  expect "{settle(table, [ann, Party("bo", ["plain", "chacha", "encrypted"])], "ann")}"
    == "agreed on chacha, encrypted"
  expect "{settle(table, [ann, Party("bo", ["plain", "chacha"])], "ann")}"
    == "no agreement: bo doesn't support encrypted; ann insists on encrypted"
}

test "an optional choice may be left empty" {
  agreement =
    agreement_of(protocol(), [Party("ann", all_but(["zstd"])), Party("bo", all_but(["gzip"]))])
  expect agreement.chosen("compression") is none
  expect "{settle(Table([]), [Party("ann", [])], "ann")}" == "agreed on nothing"
}

test "every option that's left out has a reason" {
  agreement = agreement_of(protocol(), [Party("ann", everything), Party("bo", all_but(["cbor"]))])
  expect agreement.left_out.map((option, reason) => "{option}: {reason}") == [
    "v3: bo doesn't support cbor; v3 requires cbor",
    "v1: v2 ranks higher",
    "cbor: bo doesn't support it",
    "gzip: zstd ranks higher",
    "batch: push excludes batch; push was picked first",
  ]
}

test "a party can ask about anything that it offered" {
  agreement = agreement_of(protocol(), [Party("ann", everything + ["warp"])])
  expect agreement.why_not("v3") is none
  expect agreement.why_not("v2") == Reason.outranked("v3")
  expect agreement.why_not("warp") == Reason.unknown
  expect "{Reason.unknown}" == "it isn't in the table"
}

test "a reason covers a dead end that only showed after backing up" {
  table = Table(
    [
      Choice.exactly_one("version", ["v2", "v1"]),
      Choice.exactly_one("cipher", ["aes", "chacha"]),
      Choice.exactly_one("hash", ["sha2", "sha3"]),
      Choice.any_number("extensions", ["fips", "lean"]),
    ],
    [
      :requires("v2", ["fips", "lean"]),
      :requires("fips", ["aes"]),
      :requires("fips", ["sha2"]),
      :requires("lean", ["chacha"]),
      :requires("lean", ["sha3"]),
      :excludes("aes", "sha2"),
      :excludes("chacha", "sha3"),
    ],
  )
  ann = Party("ann", table.choices.flat_map(choice => choice.options))
  agreement = agreement_of(table, [ann])
  expect agreement.options() == ["v1", "aes", "sha3"]
  expect agreement.why_not("v2") is some(:ruled_out(clash)) and clash.rules() == table.rules
}

test "a dead end that every combination of picks leads to is only explored once" {
  // Each layer needs the next, whichever mode it's in, and ann lacks the last. A search that tried
  // the modes' combinations would take 2^60 steps.
  layers = List.filled_by(61, at => "layer{at}")
  var choices = List<Choice>(), rules = List<Rule>()
  for at in 0..60 {
    modes: List<Text> = ["fast{at}", "safe{at}"]
    choices.push(Choice.exactly_one("mode{at}", modes))
    for mode in modes { rules.push(:requires(layers[at], [mode, layers[at + 1]])) }
  }

  supports = choices.flat_map(choice => choice.options) + layers[..60]
  table = Table(choices + [Choice.any_number("layers", layers)], rules)
  outcome = settle(table, [Party("ann", supports, insists: ["layer0"])], "ann")
  expect outcome is :clash(clash) and clash.rules() == rules
}

test "a clash names the parties and rules that have a part in it, and no others" {
  clash = clash_of(protocol(), [
    Party("ann", everything, insists: ["push", "v2"]),
    Party("bo", all_but(["gzip"])),
    Party("cy", all_but(["resume"])),
  ])
  expect clash.parties() == ["ann", "cy"]
  expect clash.rules() == [Rule.requires("push", ["resume"])]
  expect "{clash}" == "cy doesn't support resume; push requires resume; ann insists on push"
}

test "parties with no version in common clash" {
  parties = [Party("ann", all_but(["v1", "v2"])), Party("bo", all_but(["v3", "v2"]))]
  expect "{settle(protocol(), parties, "ann")}"
    == "no agreement: bo doesn't support v3; "
      + "ann and bo don't support v2; ann doesn't support v1; version needs an option"
}

test "parties that insist on different versions clash" {
  clash = clash_of(protocol(), [
    Party("ann", everything, insists: ["v1"]),
    Party("bo", everything, insists: ["v2"]),
    Party("cy", everything, insists: ["v2"]),
  ])
  expect "{clash}" == "version takes only one option; bo and cy insist on v2; ann insists on v1"
}

test "a party that insists on what it doesn't support clashes with itself" {
  clash = clash_of(protocol(), [Party("ann", all_but(["batch"]), insists: ["batch"])])
  expect "{clash}" == "ann doesn't support batch; ann insists on batch"
}

test "insisting on an unknown option is a clash, even if everyone supports it" {
  clash = clash_of(protocol(), [Party("ann", everything + ["warp"], insists: ["warp"])])
  expect "{clash}" == "warp isn't in the table; ann insists on warp"
}

// Both parties support both versions and grease, and only ann has heard of ech.
fn handshake(extensions: [Text], rules: [Rule]) -> Text {
  table = Table(
    [
      Choice.exactly_one("version", ["tls13", "tls12"]),
      Choice.any_number("extensions", extensions),
    ],
    rules,
  )
  common: List<Text> = ["tls13", "tls12", "grease"]
  "{settle(table, [Party("ann", common + ["ech"]), Party("bo", common)], "ann")}"
}

test "a new extension that one party lacks only matters if an agreed option can't do without it" {
  expect handshake([], []) == "agreed on tls13"
  expect handshake(["ech"], []) == "agreed on tls13"
  expect handshake(["ech"], [:requires("ech", ["tls12"])]) == "agreed on tls13"
  expect handshake(["ech"], [:excludes("ech", "tls13")]) == "agreed on tls13"
  expect handshake(["ech"], [:requires("tls12", ["ech"])]) == "agreed on tls13"
  expect handshake(["ech", "grease"], [:requires("tls13", ["ech", "grease"])])
    == "agreed on tls13, grease"

  expect handshake(["ech"], [:requires("tls13", ["ech"])]) == "agreed on tls12"
  expect handshake(["ech"], [:requires("tls13", ["ech"]), :requires("tls12", ["ech"])])
    == "no agreement: bo doesn't support ech; version needs an option; "
      + "tls13 requires ech; tls12 requires ech"
}
