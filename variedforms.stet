// Draws many different questionnaires from one item bank to a common blueprint.

pub module

import ./core/banks

pub type Item = banks.Item
pub type Pin = banks.Pin
pub type Bank = banks.Bank
pub type BankError = banks.BankError
