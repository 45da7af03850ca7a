// What a negotiation ends in, and the words for it.

import ./meaning { Terms }
import ./tables { Rule }

pub type Outcome = agreed(Agreement) | clash(Clash)

Outcome is Shown {
  fn text(self) -> Text {
    match self {
      :agreed(agreement) => "agreed on {agreement}"
      :clash(clash) => "no agreement: {clash}"
    }
  }
}

pub type Agreement {
  internal choice_of: Map<Text, Text>,  // For each option that it holds, the name of its choice.
  // Each of the table's other options, in the order that they were settled.
  pub readonly left_out: Map<Text, Reason>,
  internal settings: Map<Text, Settled>,  // In the order that they were settled.
}

// A setting's value, why it isn't the target, and how many options were agreed before its turn.
pub data Settled { value: Int, reason: Clash? = none, options_before: Size }

Agreement is Equal

internal fn Agreement.new(
  take choice_of: Map<Text, Text>,
  take left_out: Map<Text, Reason>,
  take settings: Map<Text, Settled> = Map(),
) -> Agreement {
  Agreement { choice_of, left_out, settings }
}

pub fn Agreement.has(self, option: Str) -> Bool { @choice_of.has(option) }

// The value that a setting was settled at, or none if the table doesn't declare it.
pub fn Agreement.value(self, setting: Str) -> Int? { @settings.get(setting)?.value }

// Why a setting's value isn't the leader's target. The causes together rule out every number that
// ranks higher. There's none if the value is the target, or the table doesn't declare the setting.
pub fn Agreement.why_not_target(self, setting: Str) -> Clash? {
  settled = try @settings.get(setting)
  settled.reason
}

// What it says, for claims to compare with other terms.
pub spec fn Agreement.terms(self) -> Terms {
  opaque

  claim every option: Text { result.has(option) == @has(option) }
  claim every setting: Text { result.value(setting) == (@value(setting) else 0) }

  Terms {
    options: SpecSet.of(@choice_of.entry_list().map(entry => entry.key)),
    values: values_of(@settings.entry_list()),
  }
}

spec fn values_of(entries: [MapEntry<Text, Settled>]) -> SpecMap<Text, Int> {
  claim every setting: Text {
    result.get(setting) == entries.last_where(entry => entry.key == setting)?.value.value
  }

  last = entries.last() else return SpecMap<Text, Int>()
  values_of(entries[..entries.size - 1]).with_entry(last.key, last.value.value)
}

// Every option that the agreement holds, in the order that they were settled.
pub fn Agreement.options(self) -> List<Text> {
  claim every option: Text { result.has(option) == @has(option) }

  @choice_of.keys()
}

// The option that a choice was settled on, if any. Of a choice that took several, this is the one
// that was settled first.
pub fn Agreement.chosen(self, choice: Str) -> Text? {
  claim never panics
  claim if result is some(option) { @has(option) and @choice_of.get(option) == choice }
  claim if result is none {
    every _, name in @choice_of { name != choice }
  }

  for option, name in @choice_of {
    if name == choice { return option }
  }

  none
}

// Why an option was left out, or none if it wasn't. This takes any name, so a party can ask about
// everything that it offered.
pub fn Agreement.why_not(self, option: Str) -> Reason? {
  claim never panics
  claim (result is none) == @has(option)
  claim if not @has(option) and @left_out.get(option) is some(reason) { result == reason }

  if @has(option) { return none }
  @left_out.get(option) else Reason.unknown
}

Agreement is Shown {
  fn text(self) -> Text {
    options = @options()
    var parts = List<Text>(), shown: Size = 0
    for setting, settled in @settings {
      parts.extend(options[shown..settled.options_before])
      parts.push("{setting} {settled.value}")
      shown = settled.options_before
    }

    parts.extend(options[shown..])
    if parts.is_empty() { "nothing" } else { parts.join(", ") }
  }
}

// Why an option was left out. If several of these apply, it's the first. `outranked` means that its
// choice takes only one option, and one that ranks higher was picked. `ruled_out` has the clash
// that adding the option would bring about.
pub type Reason =
  | unknown
  | unsupported(parties: List<Text>)
  | outranked(by: Text)
  | ruled_out(Clash)

Reason is Shown {
  fn text(self) -> Text {
    match self {
      :unknown => "it isn't in the table"
      :unsupported(parties) => "{Cause.unsupported("it", parties)}"
      :outranked(by) => "{by} ranks higher"
      :ruled_out(clash) => "{clash}"
    }
  }
}

// One fact that has a part in a clash. Only a reason has a `picked` or a `settled`, which is an
// option or a value of the agreement that had an earlier turn. `accepts_at_least` and
// `accepts_at_most` have the tightest bound of any party, and all who have it. `lowest` and
// `highest` are the table's. The parties are sorted by name.
pub type Cause =
  | unsupported(option: Text, parties: List<Text>)
  | unknown(option: Text)
  | accepts_at_least(setting: Text, number: Int, parties: List<Text>)
  | accepts_at_most(setting: Text, number: Int, parties: List<Text>)
  | needs_one(choice: Text)
  | only_one(choice: Text)
  | lowest(setting: Text, number: Int)
  | highest(setting: Text, number: Int)
  | rule(Rule)
  | insisted(option: Text, parties: List<Text>)
  | picked(option: Text)
  | settled(setting: Text, value: Int)

pub spec fn Cause.blames(self, party: Str) -> Bool {
  self is :unsupported(_, parties)
      | :insisted(_, parties)
      | :accepts_at_least(_, _, parties)
      | :accepts_at_most(_, _, parties)
    and parties.has(party)
}

Cause is Shown {
  fn text(self) -> Text {
    match self {
      :unsupported(option, [party]) => "{party} doesn't support {option}"
      :unsupported(option, parties) => "{parties.join(" and ")} don't support {option}"
      :unknown(option) => "{option} isn't in the table"
      :accepts_at_least(setting, number, parties) => "{accept(parties)} {setting} at least {number}"
      :accepts_at_most(setting, number, parties) => "{accept(parties)} {setting} at most {number}"
      :needs_one(choice) => "{choice} needs an option"
      :only_one(choice) => "{choice} takes only one option"
      :lowest(setting, number) => "the table allows {setting} at least {number}"
      :highest(setting, number) => "the table allows {setting} at most {number}"
      :rule(rule) => "{rule}"
      :insisted(option, [party]) => "{party} insists on {option}"
      :insisted(option, parties) => "{parties.join(" and ")} insist on {option}"
      :picked(option) => "{option} was picked first"
      :settled(setting, value) => "{setting} was settled at {value} first"
    }
  }
}

fn accept(parties: [Text]) -> Text {
  if parties is [party] { "{party} accepts" } else { "{parties.join(" and ")} accept" }
}

// Causes that no agreement could meet together. None of them could be dropped and leave a clash,
// though the parties may have other clashes besides.
pub data Clash { causes: List<Cause> }

// The parties whose lists have a part in the clash, sorted by name.
pub fn Clash.parties(self) -> List<Text> {
  claim every name: Text {
    result.has(name) == any cause in @causes { cause.blames(name) }
  }

  var names = Set<Text>()
  for at, cause in @causes {
    invariant every name: Text {
      names.has(name) == any done in @causes[..at] { done.blames(name) }
    }

    match cause {
      :unsupported(_, parties) | :insisted(_, parties) => names.extend(parties)
      :accepts_at_least(_, _, parties) | :accepts_at_most(_, _, parties) => names.extend(parties)
      else => {}
    }
  }

  names.keys().sorted()
}

// The rules that have a part in the clash, in the table's order.
pub fn Clash.rules(self) -> List<Rule> {
  claim every rule: Rule { result.has(rule) == @causes.has(:rule(rule)) }

  @causes.filter_map(cause => if cause is :rule(rule) { rule } else { none })
}

Clash is Shown {
  fn text(self) -> Text { @causes.map(cause => "{cause}").join("; ") }
}
