// The table that all the parties share: the choices and settings, and the rules between them.

import ./comparisons { Comparison, above, below }

// How many of a choice's options an agreement holds.
pub type Kind = exactly_one | at_most_one | any_number

// One thing to settle, such as the version. The order of its options decides among those that the
// leader doesn't rank. A setting has `numbers` to choose from, in place of options.
pub data Choice { name: Text, kind: Kind, options: List<Text>, numbers: Numbers? = none }

// The values that a setting may have, with both ends included.
pub data Numbers { lowest: Int, highest: Int, default: Int }

// A choice that has to be made, such as a version or an encoding.
pub fn Choice.exactly_one(take name: Text, take options: List<Text>) -> Choice {
  Choice { name, kind: :exactly_one, options }
}

// Alternatives that the parties can do without, such as compression methods.
pub fn Choice.at_most_one(take name: Text, take options: List<Text>) -> Choice {
  Choice { name, kind: :at_most_one, options }
}

// Optional extensions. The agreement holds each one that still fits when its turn comes.
pub fn Choice.any_number(take name: Text, take options: List<Text>) -> Choice {
  Choice { name, kind: :any_number, options }
}

// A number to settle, such as a frame size. A party that gives no range accepts only the default.
pub fn Choice.setting(take name: Text, lowest: Int, highest: Int, default: Int) -> Choice {
  Choice { name, kind: :any_number, options: [], numbers: Numbers { lowest, highest, default } }
}

// `requires` lets an agreement hold the option only along with at least one of `any_of`. To require
// several options together, write a rule for each. `excludes` keeps two options apart, and works in
// both directions. The next two let an agreement hold the option only if the setting's value is at
// least the number, or at most. The last two let the value be above the number, or below it, only
// along with at least one of `any_of`.
pub type Rule =
  | requires(option: Text, any_of: List<Text>)
  | excludes(Text, Text)
  | requires_at_least(option: Text, setting: Text, number: Int)
  | requires_at_most(option: Text, setting: Text, number: Int)
  | above_requires(setting: Text, number: Int, any_of: List<Text>)
  | below_requires(setting: Text, number: Int, any_of: List<Text>)

Rule is Shown {
  fn text(self) -> Text {
    match self {
      :requires(option, []) => "{option} can't be used"
      :requires(option, any_of) => "{option} requires {any_of.join(" or ")}"
      :excludes(first, second) => "{first} excludes {second}"
      :requires_at_least(option, setting, number) => "{option} requires {setting} at least {number}"
      :requires_at_most(option, setting, number) => "{option} requires {setting} at most {number}"
      :above_requires(setting, number, []) => "{setting} can't be above {number}"
      :below_requires(setting, number, []) => "{setting} can't be below {number}"
      :above_requires(setting, number, any_of) =>
        "{setting} above {number} requires {any_of.join(" or ")}"
      :below_requires(setting, number, any_of) =>
        "{setting} below {number} requires {any_of.join(" or ")}"
    }
  }
}

pub spec fn Rule.names(self, name: Str) -> Bool {
  match self {
    :requires(option, any_of) => name == option or any_of.has(name)
    :excludes(first, second) => name == first or name == second
    :requires_at_least(option, _, _) | :requires_at_most(option, _, _) => name == option
    :above_requires(_, _, any_of) | :below_requires(_, _, any_of) => any_of.has(name)
  }
}

pub spec fn Rule.setting(self) -> Text? {
  match self {
    :requires(_, _) | :excludes(_, _) => none
    :requires_at_least(_, setting, _) | :requires_at_most(_, setting, _) => setting
    :above_requires(setting, _, _) | :below_requires(setting, _, _) => setting
  }
}

internal fn Rule.options(self) -> List<Text> {
  claim every option: Text { result.has(option) == @names(option) }

  match self {
    :requires(option, any_of) => [option] + any_of
    :excludes(first, second) => [first, second]
    :requires_at_least(option, _, _) | :requires_at_most(option, _, _) => [option]
    :above_requires(_, _, any_of) | :below_requires(_, _, any_of) => any_of
  }
}

// What has to be true of a setting for the rule to be broken, if it's about one.
internal fn Rule.comparison(self) -> Comparison? {
  match self {
    :requires(_, _) | :excludes(_, _) => none
    :requires_at_least(_, setting, number) | :below_requires(setting, number, _) =>
      below(setting, number)
    :requires_at_most(_, setting, number) | :above_requires(setting, number, _) =>
      above(setting, number)
  }
}

pub type TableError =
  | duplicate_choice(Text)
  | duplicate_option(Text)
  | undeclared_option(Text)
  | duplicate_setting(Text)
  | default_out_of_range(Text)
  | undeclared_setting(Text)

TableError is Shown {
  fn text(self) -> Text {
    match self {
      :duplicate_choice(name) => "the choice {name} is declared twice"
      :duplicate_option(name) => "the option {name} is declared twice"
      :undeclared_option(name) => "a rule names {name}, which no choice declares"
      :duplicate_setting(name) => "the setting {name} shares its name with a setting or a choice"
      :default_out_of_range(name) => "the default of {name} is outside its range"
      :undeclared_setting(name) => "a rule names the setting {name}, which isn't declared"
    }
  }
}

// Choices and rules that have been checked. Build one once, and use it for any number of
// negotiations.
pub type Table {
  pub readonly choices: List<Choice>,
  pub readonly rules: List<Rule>,
  pub readonly settings: Map<Text, Numbers>,  // Those of the choices that are settings.
  declared: Set<Text>,
}
  claim are_settings_of(@settings, @choices) and every choice in @choices { is_sound(choice) }
  claim every option: Text { @declared.has(option) == is_listed(@choices, option) }
  claim @choices.all_distinct(choice => choice.name)
  claim lists_each_once(@choices)
  claim name_only_listed(@rules, @choices)

spec fn are_settings_of(settings: Map<Text, Numbers>, choices: [Choice]) -> Bool {
  (every choice in choices { settings.get(choice.name) == choice.numbers })
    and every name, _ in settings {
      any choice in choices { choice.name == name }
    }
}

// If it's a setting, it isn't a choice of options as well, and its default is in its range.
spec fn is_sound(choice: Choice) -> Bool {
  if choice.numbers is some(numbers) {
    choice.kind is :any_number
      and choice.options.is_empty()
      and numbers.lowest <= numbers.default <= numbers.highest
  }
}

spec fn name_only_listed(rules: [Rule], choices: [Choice]) -> Bool {
  every rule in rules {
    (every option: Text {
      if rule.names(option) { is_listed(choices, option) }
    })
      and if rule.setting() is some(setting) {
        any choice in choices { choice.name == setting and choice.numbers is not none }
      }
  }
}

spec fn lists_each_once(choices: [Choice]) -> Bool {
  every at, choice in choices {
    choice.options.all_distinct(option => option) and every option in choice.options {
      every earlier in 0..at { not choices[earlier].options.has(option) }
    }
  }
}

pub spec fn is_listed(choices: [Choice], option: Str) -> Bool {
  any choice in choices { choice.options.has(option) }
}

// The choices are settled in the order given. Rules and parties refer to an option by its name
// alone, so no two options may have the same name, even in different choices.
pub fn Table.new(take choices: List<Choice>, take rules: List<Rule> = []) -> Table
    fails TableError {
  claim succeeds
    == (choices.all_distinct(choice => choice.name)
      and choices.all(choice => is_sound(choice))
      and lists_each_once(choices)
      and name_only_listed(rules, choices))
  claim if succeeds { result.choices == old choices and result.rules == old rules }

  var choice_names = Set<Text>(), declared = Set<Text>(), settings = Map<Text, Numbers>()
  for at, choice in choices {
    invariant are_settings_of(settings, choices[..at])
    invariant every each in choices[..at] { is_sound(each) }
    invariant lists_each_once(choices[..at])
    invariant choices[..at].all_distinct(each => each.name)
    invariant every name: Text {
      choice_names.has(name) == choices[..at].any(each => each.name == name)
    }

    if not choice_names.add(choice.name) {
      is_setting = choice.numbers is not none or settings.has(choice.name)
      if is_setting { fail TableError.duplicate_setting(choice.name) }
      fail TableError.duplicate_choice(choice.name)
    }

    if choice.numbers is some(numbers) {
      check_setting(choice, numbers)
      settings[choice.name] = numbers
    }

    for place, option in choice.options {
      invariant every name: Text {
        declared.has(name) == (is_listed(choices[..at], name) or choice.options[..place].has(name))
      }

      invariant choice.options[..place].all_distinct(each => each)
      invariant every each in choice.options[..place] { not is_listed(choices[..at], each) }

      if not declared.add(option) { fail TableError.duplicate_option(option) }
    }
  }

  // A rule with a misspelled name would let through what it was written to prevent.
  for rule in rules {
    for option in rule.options() {
      if not declared.has(option) { fail TableError.undeclared_option(option) }
    }

    if rule.comparison() is some(comparison) and not settings.has(comparison.setting) {
      fail TableError.undeclared_setting(comparison.setting)
    }
  }

  Table { choices, rules, settings, declared }
}

fn check_setting(choice: Choice, numbers: Numbers) fails TableError {
  // Only a Choice that was built by hand can be a setting and a choice of options at once.
  if choice.kind is not :any_number or not choice.options.is_empty() {
    fail :duplicate_setting(choice.name)
  }

  if not (numbers.lowest <= numbers.default <= numbers.highest) {
    fail :default_out_of_range(choice.name)
  }
}

pub fn Table.declares(self, option: Str) -> Bool {
  claim result == is_listed(@choices, option)

  @declared.has(option)
}
