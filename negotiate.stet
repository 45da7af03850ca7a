// Picks one set of versions and features that several parties all support, under rules about what
// requires or excludes what, and explains every option that's left out.

pub module

import ./core/outcomes
import ./core/parties as lists
import ./core/problems
import ./core/tables

pub type Table = tables.Table
pub type Choice = tables.Choice
pub type Kind = tables.Kind
pub type Rule = tables.Rule
pub type TableError = tables.TableError

pub type Party = lists.Party
pub type PartyError = lists.PartyError

pub type Outcome = outcomes.Outcome
pub type Agreement = outcomes.Agreement
pub type Reason = outcomes.Reason
pub type Clash = outcomes.Clash
pub type Cause = outcomes.Cause

// Settles the table's choices in the order that they're declared, under the preferences of the
// party named `leader`. An option is passed over only if no agreement could hold it along with
// those that were picked before it. The parties may be in any order.
pub fn settle(table: Table, parties: [Party], leader: Str) -> Outcome fails PartyError {
  problems.decide(table, lists.tally(table, parties, leader))
}
