// Worked examples of settings, written as a user of the package would.

import negotiate { Agreement, Choice, Clash, Party, Reason, Rule, Table }
import ./expected { agreement_of, clash_of }

const least = Int.min_value()
const most = Int.max_value()

fn heartbeat() -> Table { Table([Choice.setting("beat", 1, 60, default: 30)]) }

fn taking(name: Text, lowest: Int, highest: Int) -> Party {
  Party(name, []).with_range("beat", lowest, highest)
}

fn beat_of(parties: [Party]) -> Int? { agreement_of(heartbeat(), parties).value("beat") }

test "a setting gets the value nearest the leader's target that everyone accepts" {
  expect beat_of([taking("ann", 1, 60).with_target("beat", 7), taking("bo", 5, 50)]) == 7
  expect beat_of([taking("ann", 1, 60).with_target("beat", 2), taking("bo", 5, 50)]) == 5
  expect beat_of([taking("ann", 1, 60), taking("bo", 5, 50).with_target("beat", 7)]) == 30
  expect beat_of([taking("ann", 1, 60), taking("bo", 5, 20)]) == 20
}

test "a target widens neither the party's range nor the table's" {
  expect beat_of([Party("ann", []).with_target("beat", 7)]) == 30
  expect beat_of([taking("ann", least, most).with_target("beat", most)]) == 60
  expect beat_of([taking("ann", least, most).with_target("beat", least)]) == 1
}

test "a clash of bounds names everyone who has them, even by giving no range" {
  clash = clash_of(heartbeat(), [
    taking("di", 30, 40),
    Party("cy", []),
    taking("bo", 1, 25),
    taking("ann", 1, 20),
  ])
  expect "{clash}" == "cy and di accept beat at least 30; ann accepts beat at most 20"
  expect clash.parties() == ["ann", "cy", "di"] and clash.rules().is_empty()
}

test "a range that's all outside the table's is a clash" {
  expect "{clash_of(heartbeat(), [taking("ann", 61, 70)])}"
    == "ann accepts beat at least 61; the table allows beat at most 60"
  expect "{clash_of(heartbeat(), [taking("ann", -5, 0)])}"
    == "ann accepts beat at most 0; the table allows beat at least 1"
}

test "a setting can cover every 64-bit number" {
  table = Table([Choice.setting("offset", least, most, default: 0)])
  ann = Party("ann", []).with_target("offset", most)
  expect "{agreement_of(table, [ann.with_range("offset", least, -1)])}" == "offset -1"
  expect agreement_of(table, [ann.with_range("offset", least, least)]).value("offset") == least
  expect agreement_of(table, [ann.with_range("offset", least, most)]).value("offset") == most
  expect clash_of(table, [ann.with_range("offset", 5, 4)]).causes
    == [:accepts_at_least("offset", 5, ["ann"]), :accepts_at_most("offset", 4, ["ann"])]
}

test "values are shown in their turn, and kept apart from options" {
  table = Table([
    Choice.setting("first", 0, 9, default: 1),
    Choice.exactly_one("version", ["v2", "v1"]),
    Choice.setting("push", 0, 9, default: 2),
    Choice.setting("next", 0, 9, default: 3),
    Choice.any_number("extensions", ["push", "ping"]),
  ])
  agreement = agreement_of(table, [Party("ann", ["v2", "v1", "ping", "next"])])
  expect "{agreement}" == "first 1, v2, push 2, next 3, ping"
  expect agreement.options() == ["v2", "ping"] and agreement.left_out.keys() == ["v1", "push"]
  expect agreement.value("push") == 2 and not agreement.has("push")
  expect agreement.value(each("window", "version", "v2")) is none
  expect agreement.chosen("next") is none and agreement.why_not("next") == Reason.unknown
}

fn reason_for(setting: Str, agreement: Agreement) -> Clash {
  agreement.why_not_target(setting) else panic("{setting} should have a reason")
}

test "a value that isn't the target has a reason, and nothing else does" {
  ann = taking("ann", least, most)
  capped = agreement_of(heartbeat(), [ann, taking("cy", 1, 20), taking("bo", 5, 20)])
  expect "{reason_for("beat", capped)}" == "bo and cy accept beat at most 20"
  expect capped.why_not_target("window") is none

  expect reason_for("beat", agreement_of(heartbeat(), [ann.with_target("beat", most)])).causes
    == [:highest("beat", 60)]
  expect reason_for("beat", agreement_of(heartbeat(), [ann.with_target("beat", least)])).causes
    == [:lowest("beat", 1)]
  expect agreement_of(heartbeat(), [ann]).why_not_target("beat") is none
}

fn protocol() -> Table {
  Table(
    [
      Choice.exactly_one("version", ["v3", "v2"]),
      Choice.setting("frame", 512, 16_777_215, default: 16_384),
      Choice.any_number("extensions", ["jumbo", "scaling"]),
    ],
    [
      :requires_at_least("v3", "frame", 4_096),
      :requires_at_least("jumbo", "frame", 9_000),
      :above_requires("frame", 65_535, ["scaling"]),
    ],
  )
}

const everything: List<Text> = ["v3", "v2", "jumbo", "scaling"]

fn server(insists: [Text] = []) -> Party {
  Party("server", everything, insists: insists)
    .with_range("frame", 512, 1_000_000)
    .with_target("frame", 1_000_000)
}

fn client(lowest: Int, highest: Int, supports: [Text] = everything, insists: [Text] = []) -> Party {
  Party("client", supports, insists: insists).with_range("frame", lowest, highest)
}

test "a party's bound holds a value back, and its target and unknown ranges change nothing" {
  agreement = agreement_of(protocol(), [server(), client(1_024, 100_000)])
  expect "{agreement}" == "v3, frame 100000, jumbo, scaling"
  expect reason_for("frame", agreement).causes == [:accepts_at_most("frame", 100_000, ["client"])]

  fussy = client(1_024, 100_000).with_target("frame", 2_000).with_range("window", 5, 4)
  expect agreement_of(protocol(), [server().with_target("window", 1), fussy]) == agreement
}

test "a value stops short of an extension that a party lacks" {
  agreement = agreement_of(protocol(), [server(), client(1_024, 100_000, ["v3", "v2", "jumbo"])])
  expect "{agreement}" == "v3, frame 65535, jumbo"
  expect "{reason_for("frame", agreement)}"
    == "client doesn't support scaling; frame above 65535 requires scaling"
}

test "a version is given up when it needs a larger frame than a party takes" {
  agreement = agreement_of(protocol(), [server(), client(512, 1_400)])
  expect "{agreement}" == "v2, frame 1400, scaling"
  expect "{agreement.left_out["v3"]}"
    == "client accepts frame at most 1400; v3 requires frame at least 4096"

  clash = clash_of(protocol(), [server(insists: ["v3"]), client(512, 1_400)])
  expect "{clash}"
    == "client accepts frame at most 1400; v3 requires frame at least 4096; server insists on v3"
  expect clash.parties() == ["client", "server"]
  expect clash.rules() == [Rule.requires_at_least("v3", "frame", 4_096)]
}

test "an earlier choice counts for more than a value, and that for more than a later choice" {
  modest = server().with_target("frame", 1_000)
  agreement = agreement_of(protocol(), [modest, client(512, 100_000)])
  expect "{agreement}" == "v3, frame 4096, scaling"
  expect "{reason_for("frame", agreement)}"
    == "v3 requires frame at least 4096; v3 was picked first"
  expect "{agreement.left_out["jumbo"]}"
    == "jumbo requires frame at least 9000; frame was settled at 4096 first"

  insisting = client(512, 100_000, insists: ["jumbo"])
  expect "{agreement_of(protocol(), [modest, insisting])}" == "v3, frame 9000, jumbo, scaling"

  var choices = copy protocol().choices
  choices.swap(0, 1)
  frame_first = agreement_of(Table(choices, protocol().rules), [modest, client(512, 100_000)])
  expect "{frame_first}" == "frame 1000, v2, scaling"
  expect frame_first.why_not_target("frame") is none
}

test "a party that gives no range accepts only the default" {
  older = Party("client", everything)
  expect "{agreement_of(protocol(), [server(), older])}" == "v3, frame 16384, jumbo, scaling"
  expect "{clash_of(protocol(), [server().with_range("frame", 512, 8_192), older])}"
    == "client accepts frame at least 16384; server accepts frame at most 8192"
}

fn levels(more: [Rule] = []) -> Table {
  rules: List<Rule> = [
    :requires_at_most("low", "level", 40),
    :requires_at_least("high", "level", 60),
  ]
  Table(
    [Choice.setting("level", 0, 100, default: 50), Choice.exactly_one("mode", ["high", "low"])],
    rules + more,
  )
}

test "a value goes to the nearer side of a gap, and to the lower if they're as near" {
  ann = Party("ann", ["high", "low"]).with_range("level", 0, 100)
  tied = agreement_of(levels(), [ann])
  expect "{tied}" == "level 40, low"
  expect "{reason_for("level", tied)}"
    == "mode needs an option; low requires level at most 40; high requires level at least 60"
  expect "{agreement_of(levels(), [ann.with_target("level", 51)])}" == "level 60, high"

  bo = Party("bo", ["low"]).with_range("level", 0, 100).with_target("level", 0)
  expect "{agreement_of(levels([:below_requires("level", 10, ["high"])]), [bo])}" == "level 10, low"
}

test "an earlier setting counts for more than a later one" {
  table = Table(
    [
      Choice.setting("frame", 0, 100, default: 80),
      Choice.setting("window", 0, 100, default: 80),
      Choice.any_number("extensions", ["big"]),
    ],
    [:above_requires("frame", 50, ["big"]), :requires_at_most("big", "window", 20)],
  )
  agreement = agreement_of(table, [
    Party("ann", ["big"]).with_range("frame", 0, 100).with_range("window", 0, 100),
  ])
  expect "{agreement}" == "frame 80, window 20, big"
  expect "{reason_for("window", agreement)}"
    == "frame above 50 requires big; big requires window at most 20; frame was settled at 80 first"
}
