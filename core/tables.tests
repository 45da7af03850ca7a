fn version() -> Choice { Choice.exactly_one("version", ["v2", "v1"]) }

test "a table declares its choices' options, and nothing else" {
  table = Table([version(), Choice.any_number("extensions", ["push"])], [:requires("push", ["v2"])])
  expect table.declares("v1") and table.declares("push")
  expect not table.declares("version") and not table.declares("V1")
}

test "a name can be declared only once" {
  expect Table([version(), Choice.at_most_one("version", [])]) fails :duplicate_choice("version")
  expect Table([version(), Choice.at_most_one("other", ["v1"])]) fails :duplicate_option("v1")
  expect Table([Choice.any_number("extensions", ["a", "a"])]) fails :duplicate_option("a")
}

fn frame() -> Choice { Choice.setting("frame", 1, 10, default: 5) }

test "a setting can share its name with an option, but not with a choice or another setting" {
  table = Table([frame(), Choice.any_number("extensions", ["frame"])])
  expect table.settings.keys() == ["frame"] and table.declares("frame")
  expect not Table([frame()]).declares("frame")

  other = each(frame(), Choice.exactly_one("frame", ["big"]))
  expect Table([frame(), version(), other]) fails :duplicate_setting("frame")
  expect Table([other, version(), frame()]) fails :duplicate_setting("frame")
}

test "a setting can't be a choice of options as well" {
  expect Table([Choice { ..frame(), options: ["big"] }]) fails :duplicate_setting("frame")
  expect Table([Choice { ..frame(), kind: :exactly_one }]) fails :duplicate_setting("frame")
}

test "a setting's default has to be in its range, which includes its ends" {
  expect Table([Choice.setting("n", 1, 10, default: each(1, 10))]).settings.has("n")
  expect Table([Choice.setting("n", 1, 10, default: each(0, 11))]) fails :default_out_of_range("n")
  expect Table([Choice.setting("n", 5, 4, default: each(4, 5))]) fails :default_out_of_range("n")
}

test "a rule can name only declared options" {
  rule = each(
    Rule.requires("v9", ["v1"]),
    Rule.requires("v1", ["v2", "v9"]),
    Rule.excludes("v9", "v1"),
    Rule.excludes("v1", "v9"),
    Rule.requires_at_least("v9", "frame", 1),
    Rule.requires_at_most("v9", "frame", 1),
    Rule.above_requires("frame", 1, ["v1", "v9"]),
    Rule.below_requires("frame", 1, ["v9"]),
  )
  expect Table([version(), frame()], [rule]) fails :undeclared_option("v9")
  expect Table([version(), frame()], [:requires("v1", ["frame"])]) fails :undeclared_option("frame")
}

test "a rule can name only declared settings" {
  name = each("window", "version", "v1")
  rule = each(
    Rule.requires_at_least("v2", name, 1),
    Rule.requires_at_most("v2", name, 1),
    Rule.above_requires(name, 1, ["v2"]),
    Rule.below_requires(name, 1, []),
  )
  expect Table([version(), frame()], [rule]) fails TableError.undeclared_setting(name)
}

test "rules and errors read as sentences" {
  expect "{Rule.requires("push", ["v2", "v3"])}" == "push requires v2 or v3"
  expect "{Rule.requires("push", [])}" == "push can't be used"
  expect "{Rule.excludes("push", "v1")}" == "push excludes v1"
  expect "{Rule.requires_at_least("v2", "n", 5)}" == "v2 requires n at least 5"
  expect "{Rule.requires_at_most("v2", "n", -5)}" == "v2 requires n at most -5"
  expect "{Rule.above_requires("n", 5, ["v2", "v3"])}" == "n above 5 requires v2 or v3"
  expect "{Rule.below_requires("n", 5, ["v2"])}" == "n below 5 requires v2"
  expect "{Rule.above_requires("n", 5, [])}" == "n can't be above 5"
  expect "{Rule.below_requires("n", 5, [])}" == "n can't be below 5"
  expect "{TableError.undeclared_setting("n")}"
    == "a rule names the setting n, which isn't declared"
  expect "{TableError.duplicate_choice("version")}" == "the choice version is declared twice"
  expect "{TableError.duplicate_option("v1")}" == "the option v1 is declared twice"
  expect "{TableError.undeclared_option("v9")}" == "a rule names v9, which no choice declares"
  expect "{TableError.duplicate_setting("n")}"
    == "the setting n shares its name with a setting or a choice"
  expect "{TableError.default_out_of_range("n")}" == "the default of n is outside its range"
}
