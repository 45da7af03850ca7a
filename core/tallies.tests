import ./tables { Choice }

fn sample_table() -> Table {
  Table([
    Choice.exactly_one("version", ["v3", "v2", "v1"]),
    Choice.any_number("extensions", ["push", "ping"]),
  ])
}

fn ranked_by(prefers: [Text]) -> List<Text> {
  parties = [Party("ann", [], prefers: ["v2", "ping"]), Party("bo", [], prefers: prefers)]
  tally(sample_table(), parties, "bo").ranked.filter_map(standing => {
    if standing.question is :option(option) { option } else { none }
  })
}

test "the leader's preferences order the options within each choice, and not the choices" {
  expect ranked_by([]) == ["v3", "v2", "v1", "push", "ping"]
  expect ranked_by(["ping", "v1"]) == ["v1", "v3", "v2", "ping", "push"]
}

test "an option that's preferred twice keeps its first place, and an unknown one has none" {
  expect ranked_by(["v9", "v1", "v2", "v1"]) == ["v1", "v2", "v3", "push", "ping"]
}

test "the tally names who lacks each option and who insists on it, in order of name" {
  parties = [
    Party("cy", ["v1"], insists: ["v3"]),
    Party("bo", ["v3"], insists: ["v3"]),
    Party("ann", ["v9"]),
  ]
  found = tally(sample_table(), parties, "bo")
  expect found.ranked[0]
    == Standing { question: :option("v3"), lacking: ["ann", "cy"], insisting: ["bo", "cy"] }
  expect found.unknown is none
}

test "the tally notes the first unknown option that anyone insists on" {
  parties = [Party("ann", ["y"], insists: ["z", "v1"]), Party("bo", ["y"], insists: ["z", "y"])]
  expect tally(sample_table(), parties, "ann").unknown == Unknown { option: "y", insisting: ["bo"] }
}

test "different parties need different names, and one of them has to lead" {
  ann = Party("ann", ["v1"])
  bo = Party("bo", ["v1"])
  namesakes = [bo, ann, Party("bo", ["v2"]), Party("ann", ["v2"])]
  expect tally(sample_table(), [bo, ann, bo, ann], "ann") == tally(sample_table(), [bo, ann], "ann")
  expect tally(sample_table(), namesakes, "ann") fails :duplicate_party("ann")
  expect tally(sample_table(), [ann], "bo") fails :unknown_leader("bo")
  expect tally(sample_table(), [], "bo") fails :unknown_leader("bo")
  expect "{PartyError.duplicate_party("ann")}" == "two parties are named ann"
  expect "{PartyError.unknown_leader("bo")}" == "the leader, bo, isn't one of the parties"
}

fn frame_scale(parties: [Party]) -> Scale {
  table = Table([Choice.setting("frame", 1, 100, default: 10)])
  scales = tally(table, parties, "ann").scales
  expect scales.keys() == ["frame"]
  scales["frame"]
}

test "the tally has the tightest bounds, with everyone who has them or is held to the default" {
  scale = frame_scale([
    Party("di", []).with_range("frame", 10, 500),
    Party("cy", []).with_range("window", 0, 1),
    Party("bo", []).with_range("frame", -5, 7),
    Party("ann", []).with_range("frame", 9, 8),
  ])
  expect scale.lower == Bound { number: 10, parties: ["cy", "di"] }
  expect scale.upper == Bound { number: 7, parties: ["bo"] }
}

test "the target is the leader's, or else the default" {
  bo = Party("bo", []).with_target("frame", 20)
  expect frame_scale([Party("ann", []), bo]).target == 10
  expect frame_scale([Party("ann", []).with_target("frame", -3), bo]).target == -3
}

test "a second range or target replaces the first" {
  first = Party("ann", []).with_range("frame", 1, 2).with_target("frame", 1)
  scale = frame_scale([first.with_range("frame", 3, 4).with_target("frame", 5)])
  expect (scale.lower.number, scale.upper.number, scale.target) == (3, 4, 5)
}

test "a setting's steps are ranked in its turn" {
  table = Table([
    Choice.exactly_one("version", ["v1"]),
    Choice.setting("frame", 1, 100, default: 10),
    Choice.any_number("extensions", ["frame"]),
  ])
  found = tally(table, [Party("ann", []).with_range("frame", 1, 50)], "ann")
  expect found.ranked.map(standing => standing.question) == [
    :option("v1"),
    :comparison(below("frame", 101)),
    :comparison(below("frame", 51)),
    :comparison(above("frame", 0)),
    :option("frame"),
  ]
}
