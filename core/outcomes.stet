// What a negotiation ends in, and the words for it.

import ./meaning { Terms }
import ./tables { Rule }

pub type Outcome = agreed(Agreement) | clash(Clash)

Outcome is Shown {
  fn text(self) -> Text {
    match self {
      :agreed(agreement) => "agreed on {agreement}"
      :clash(clash) => "no agreement: {clash}"
    }
  }
}

pub type Agreement {
  internal choice_of: Map<Text, Text>,  // For each option that it holds, the name of its choice.
  // Each of the table's other options, in the order that they were settled.
  pub readonly left_out: Map<Text, Reason>,
}

Agreement is Equal

internal fn Agreement.new(
  take choice_of: Map<Text, Text>,
  take left_out: Map<Text, Reason>,
) -> Agreement {
  Agreement { choice_of, left_out }
}

pub fn Agreement.has(self, option: Str) -> Bool { @choice_of.has(option) }

// What it says, for claims to compare with other terms.
pub spec fn Agreement.terms(self) -> Terms {
  opaque

  claim every option: Text { result.has(option) == @has(option) }

  Terms {
    options: SpecSet.of(@choice_of.entry_list().map(entry => entry.key)),
    values: SpecMap<Text, Int>(),
  }
}

// Every option that the agreement holds, in the order that they were settled.
pub fn Agreement.options(self) -> List<Text> {
  claim every option: Text { result.has(option) == @has(option) }

  @choice_of.keys()
}

// The option that a choice was settled on, if any. Of a choice that took several, this is the one
// that was settled first.
pub fn Agreement.chosen(self, choice: Str) -> Text? {
  claim never panics
  claim if result is some(option) { @has(option) and @choice_of.get(option) == choice }
  claim if result is none {
    every _, name in @choice_of { name != choice }
  }

  for option, name in @choice_of {
    if name == choice { return option }
  }

  none
}

// Why an option was left out, or none if it wasn't. This takes any name, so a party can ask about
// everything that it offered.
pub fn Agreement.why_not(self, option: Str) -> Reason? {
  claim never panics
  claim (result is none) == @has(option)
  claim if not @has(option) and @left_out.get(option) is some(reason) { result == reason }

  if @has(option) { return none }
  @left_out.get(option) else Reason.unknown
}

Agreement is Shown {
  fn text(self) -> Text {
    if @choice_of.is_empty() { "nothing" } else { @options().join(", ") }
  }
}

// Why an option was left out. If several of these apply, it's the first. `outranked` means that its
// choice takes only one option, and one that ranks higher was picked. `ruled_out` has the clash
// that adding the option would bring about.
pub type Reason =
  | unknown
  | unsupported(parties: List<Text>)
  | outranked(by: Text)
  | ruled_out(Clash)

Reason is Shown {
  fn text(self) -> Text {
    match self {
      :unknown => "it isn't in the table"
      :unsupported(parties) => "{Cause.unsupported("it", parties)}"
      :outranked(by) => "{by} ranks higher"
      :ruled_out(clash) => "{clash}"
    }
  }
}

// One fact that has a part in a clash. Only a Reason's clash has a `picked`, which is an option of
// the agreement that was settled before the one that's left out. The parties are sorted by name.
pub type Cause =
  | unsupported(option: Text, parties: List<Text>)
  | unknown(option: Text)
  | needs_one(choice: Text)
  | only_one(choice: Text)
  | rule(Rule)
  | insisted(option: Text, parties: List<Text>)
  | picked(option: Text)

pub spec fn Cause.blames(self, party: Str) -> Bool {
  self is :unsupported(_, parties) | :insisted(_, parties) and parties.has(party)
}

Cause is Shown {
  fn text(self) -> Text {
    match self {
      :unsupported(option, [party]) => "{party} doesn't support {option}"
      :unsupported(option, parties) => "{parties.join(" and ")} don't support {option}"
      :unknown(option) => "{option} isn't in the table"
      :needs_one(choice) => "{choice} needs an option"
      :only_one(choice) => "{choice} takes only one option"
      :rule(rule) => "{rule}"
      :insisted(option, [party]) => "{party} insists on {option}"
      :insisted(option, parties) => "{parties.join(" and ")} insist on {option}"
      :picked(option) => "{option} was picked first"
    }
  }
}

// Causes that no agreement could meet together. None of them could be dropped and leave a clash,
// though the parties may have other clashes besides.
pub data Clash { causes: List<Cause> }

// The parties whose lists have a part in the clash, sorted by name.
pub fn Clash.parties(self) -> List<Text> {
  claim every name: Text {
    result.has(name) == any cause in @causes { cause.blames(name) }
  }

  var names = Set<Text>()
  for at, cause in @causes {
    invariant every name: Text {
      names.has(name) == any done in @causes[..at] { done.blames(name) }
    }

    if cause is :unsupported(_, parties) | :insisted(_, parties) { names.extend(parties) }
  }

  names.keys().sorted()
}

// The rules that have a part in the clash, in the table's order.
pub fn Clash.rules(self) -> List<Rule> {
  claim every rule: Rule { result.has(rule) == @causes.has(:rule(rule)) }

  @causes.filter_map(cause => if cause is :rule(rule) { rule } else { none })
}

Clash is Shown {
  fn text(self) -> Text { @causes.map(cause => "{cause}").join("; ") }
}
