fn version() -> Choice { Choice.exactly_one("version", ["v2", "v1"]) }

test "a table declares its choices' options, and nothing else" {
  table = Table([version(), Choice.any_number("extensions", ["push"])], [:requires("push", ["v2"])])
  expect table.declares("v1") and table.declares("push")
  expect not table.declares("version") and not table.declares("V1")
}

test "a name can be declared only once" {
  expect Table([version(), Choice.at_most_one("version", [])]) fails :duplicate_choice("version")
  expect Table([version(), Choice.at_most_one("other", ["v1"])]) fails :duplicate_option("v1")
  expect Table([Choice.any_number("extensions", ["a", "a"])]) fails :duplicate_option("a")
}

test "a rule can name only declared options" {
  rule = each(
    Rule.requires("v9", ["v1"]),
    Rule.requires("v1", ["v2", "v9"]),
    Rule.excludes("v9", "v1"),
    Rule.excludes("v1", "v9"),
  )
  expect Table([version()], [rule]) fails :undeclared_option("v9")
}

test "rules and errors read as sentences" {
  expect "{Rule.requires("push", ["v2", "v3"])}" == "push requires v2 or v3"
  expect "{Rule.requires("push", [])}" == "push can't be used"
  expect "{Rule.excludes("push", "v1")}" == "push excludes v1"
  expect "{TableError.duplicate_choice("version")}" == "the choice version is declared twice"
  expect "{TableError.duplicate_option("v1")}" == "the option v1 is declared twice"
  expect "{TableError.undeclared_option("v9")}" == "a rule names v9, which no choice declares"
}
