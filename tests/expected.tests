// Settles a worked example that should end one way. The first party leads, unless another is named.

import negotiate { Agreement, Clash, Party, Table, settle }

pub fn agreement_of(table: Table, parties: [Party], leader: Str? = none) -> Agreement {
  outcome = settle(table, parties, leader else parties[0].name)
  :agreed(agreement) = outcome else panic("they should agree")
  agreement
}

pub fn clash_of(table: Table, parties: [Party]) -> Clash {
  :clash(clash) = settle(table, parties, parties[0].name) else panic("they should clash")
  clash
}
