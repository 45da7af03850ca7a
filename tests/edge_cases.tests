// Worked examples of odd tables and lists, written as a user of the package would.

import negotiate { Choice, Party, PartyError, Table, settle }
import ./expected { agreement_of, clash_of }

test "agreements under different leaders can be equal, and differ in their order" {
  table = Table([Choice.any_number("extras", ["push", "batch"])])
  parties = [
    Party("ann", ["push", "batch"], prefers: ["push"]),
    Party("bo", ["push", "batch"], prefers: ["batch"]),
  ]

  under_ann = agreement_of(table, parties, leader: "ann")
  under_bo = agreement_of(table, parties, leader: "bo")
  expect under_ann.options() == ["push", "batch"] and under_ann.chosen("extras") == "push"
  expect under_bo.options() == ["batch", "push"] and under_bo.chosen("extras") == "batch"
  expect under_ann == under_bo
}

fn version() -> Choice { Choice.exactly_one("version", ["v2", "v1"]) }

test "entries stop being copies once the table declares the name that they differ in" {
  entries = [Party("ann", ["v2"]), Party("ann", ["v2", "ech"])]
  expect agreement_of(Table([version()]), entries).options() == ["v2"]

  newer = Table([version(), Choice.any_number("extensions", ["ech"])])
  expect settle(newer, entries, "ann") fails PartyError.duplicate_party("ann")
  expect "{PartyError.duplicate_party("ann")}" == "two parties are named ann"
}

test "of several clashes, the one given is the first undeclared option that's insisted on" {
  parties = [Party("ann", ["v2"], insists: ["zip"]), Party("bo", ["v1"], insists: ["warp"])]
  expect "{clash_of(Table([version()]), parties)}" == "warp isn't in the table; bo insists on warp"
}

test "a choice with no options is a clash only if it needs one" {
  parties = [Party("ann", [])]
  clash = clash_of(Table([Choice.exactly_one("version", [])]), parties)
  expect "{clash}" == "version needs an option" and clash.parties().is_empty()

  optional = Table([Choice.at_most_one("version", [])])
  expect "{settle(optional, parties, "ann")}" == "agreed on nothing"
}

test "an option that excludes itself, or requires one of none, is ruled out" {
  table = Table(
    [Choice.any_number("extras", ["push", "batch", "ping"])],
    [:excludes("push", "push"), :requires("batch", [])],
  )

  agreement = agreement_of(table, [Party("ann", ["push", "batch", "ping"])])
  expect agreement.options() == ["ping"]
  expect "{try agreement.why_not("push")}" == "push excludes push"
  expect "{try agreement.why_not("batch")}" == "batch can't be used"
}

test "a value stays away from where it would require one of none" {
  table = Table(
    [Choice.setting("frame", 0, 1_000, default: 500)],
    [:above_requires("frame", 600, []), :below_requires("frame", 400, [])],
  )

  ann = Party("ann", []).with_range("frame", 0, 1_000)
  high = agreement_of(table, [ann.with_target("frame", 900)])
  expect high.value("frame") == 600
  expect "{try high.why_not_target("frame")}" == "frame can't be above 600"

  low = agreement_of(table, [ann.with_target("frame", 0)])
  expect low.value("frame") == 400
  expect "{try low.why_not_target("frame")}" == "frame can't be below 400"
}

test "preferring an unsupported option, or a name in other capitals, has no effect" {
  table = Table([Choice.exactly_one("version", ["v3", "v2", "v1"])])
  parties = [Party("ann", ["v2", "v1"], prefers: ["v3", "V1"]), Party("bo", ["v3", "v2", "v1"])]
  agreement = agreement_of(table, parties)
  expect agreement.options() == ["v2"]
  expect "{try agreement.why_not("v3")}" == "ann doesn't support it"
  expect "{try agreement.why_not("v1")}" == "v2 ranks higher"
}

fn frames() -> Table {
  Table([Choice.setting("frame", 512, 65_535, default: 16_384)])
}

fn aiming_high() -> Party {
  Party("ann", []).with_range("frame", 512, 65_535).with_target("frame", 65_535)
}

test "a range for a misspelled setting leaves its party with the default" {
  bo = Party("bo", []).with_range("Frame", 512, 1_400)
  agreement = agreement_of(frames(), [aiming_high(), bo])
  expect agreement.value("frame") == 16_384
  expect "{try agreement.why_not_target("frame")}" == "bo accepts frame at most 16384"
}

test "a reason doesn't name a party whose bound is in the way, but looser" {
  bo = Party("bo", []).with_range("frame", 512, 1_400)
  cy = Party("cy", []).with_range("frame", 512, 2_000)
  agreement = agreement_of(frames(), [aiming_high(), bo, cy])
  reason = try agreement.why_not_target("frame")
  expect agreement.value("frame") == 1_400
  expect "{reason}" == "bo accepts frame at most 1400" and reason.parties() == ["bo"]
}
