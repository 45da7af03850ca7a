// Picks one set of versions and features that several parties all support, under rules about what
// requires or excludes what, and explains every option that's left out.

pub module

import ./core/parties
import ./core/tables

pub type Table = tables.Table
pub type Choice = tables.Choice
pub type Kind = tables.Kind
pub type Rule = tables.Rule
pub type TableError = tables.TableError

pub type Party = parties.Party
pub type PartyError = parties.PartyError
