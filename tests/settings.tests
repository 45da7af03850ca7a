// Worked examples of settings, written as a user of the package would.

import negotiate { Agreement, Choice, Clash, Party, Reason, Table, settle }

const least = Int.min_value()
const most = Int.max_value()

// The first party leads.
fn agreement_of(table: Table, parties: [Party]) -> Agreement {
  :agreed(agreement) = settle(table, parties, parties[0].name) else panic("they should agree")
  agreement
}

fn clash_of(table: Table, parties: [Party]) -> Clash {
  :clash(clash) = settle(table, parties, parties[0].name) else panic("they should clash")
  clash
}

fn heartbeat() -> Table { Table([Choice.setting("beat", 1, 60, default: 30)]) }

fn taking(name: Text, lowest: Int, highest: Int) -> Party {
  Party(name, []).with_range("beat", lowest, highest)
}

fn beat_of(parties: [Party]) -> Int? { agreement_of(heartbeat(), parties).value("beat") }

test "a setting gets the value nearest the leader's target that everyone accepts" {
  expect beat_of([taking("ann", 1, 60).with_target("beat", 7), taking("bo", 5, 50)]) == 7
  expect beat_of([taking("ann", 1, 60).with_target("beat", 2), taking("bo", 5, 50)]) == 5
  expect beat_of([taking("ann", 1, 60), taking("bo", 5, 50).with_target("beat", 7)]) == 30
  expect beat_of([taking("ann", 1, 60), taking("bo", 5, 20)]) == 20
}

test "a target widens neither the party's range nor the table's" {
  expect beat_of([Party("ann", []).with_target("beat", 7)]) == 30
  expect beat_of([taking("ann", least, most).with_target("beat", most)]) == 60
  expect beat_of([taking("ann", least, most).with_target("beat", least)]) == 1
}

test "a clash of bounds names everyone who has them, even by giving no range" {
  clash = clash_of(heartbeat(), [
    taking("di", 30, 40),
    Party("cy", []),
    taking("bo", 1, 25),
    taking("ann", 1, 20),
  ])
  expect "{clash}" == "cy and di accept beat at least 30; ann accepts beat at most 20"
  expect clash.parties() == ["ann", "cy", "di"] and clash.rules().is_empty()
}

test "a range that's all outside the table's is a clash" {
  expect "{clash_of(heartbeat(), [taking("ann", 61, 70)])}"
    == "ann accepts beat at least 61; the table allows beat at most 60"
  expect "{clash_of(heartbeat(), [taking("ann", -5, 0)])}"
    == "ann accepts beat at most 0; the table allows beat at least 1"
}

test "a setting can cover every 64-bit number" {
  table = Table([Choice.setting("offset", least, most, default: 0)])
  ann = Party("ann", []).with_target("offset", most)
  expect "{agreement_of(table, [ann.with_range("offset", least, -1)])}" == "offset -1"
  expect agreement_of(table, [ann.with_range("offset", least, least)]).value("offset") == least
  expect agreement_of(table, [ann.with_range("offset", least, most)]).value("offset") == most
  expect clash_of(table, [ann.with_range("offset", 5, 4)]).causes
    == [:accepts_at_least("offset", 5, ["ann"]), :accepts_at_most("offset", 4, ["ann"])]
}

test "values are shown in their turn, and kept apart from options" {
  table = Table([
    Choice.setting("first", 0, 9, default: 1),
    Choice.exactly_one("version", ["v2", "v1"]),
    Choice.setting("push", 0, 9, default: 2),
    Choice.setting("next", 0, 9, default: 3),
    Choice.any_number("extensions", ["push", "ping"]),
  ])
  agreement = agreement_of(table, [Party("ann", ["v2", "v1", "ping", "next"])])
  expect "{agreement}" == "first 1, v2, push 2, next 3, ping"
  expect agreement.options() == ["v2", "ping"] and agreement.left_out.keys() == ["v1", "push"]
  expect agreement.value("push") == 2 and not agreement.has("push")
  expect agreement.value(each("window", "version", "v2")) is none
  expect agreement.chosen("next") is none and agreement.why_not("next") == Reason.unknown
}

fn reason_for(setting: Str, agreement: Agreement) -> Clash {
  agreement.why_not_target(setting) else panic("{setting} should have a reason")
}

test "a value that isn't the target has a reason, and nothing else does" {
  ann = taking("ann", least, most)
  capped = agreement_of(heartbeat(), [ann, taking("cy", 1, 20), taking("bo", 5, 20)])
  expect "{reason_for("beat", capped)}" == "bo and cy accept beat at most 20"
  expect capped.why_not_target("window") is none

  expect reason_for("beat", agreement_of(heartbeat(), [ann.with_target("beat", most)])).causes
    == [:highest("beat", 60)]
  expect reason_for("beat", agreement_of(heartbeat(), [ann.with_target("beat", least)])).causes
    == [:lowest("beat", 1)]
  expect agreement_of(heartbeat(), [ann]).why_not_target("beat") is none
}
