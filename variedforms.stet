// Draws many different questionnaires from one item bank to a common blueprint.

pub module

import ./core/banks
import ./core/blueprints
import ./core/forms
import ./core/keys

pub type Item = banks.Item
pub type Pin = banks.Pin
pub type Bank = banks.Bank
pub type BankError = banks.BankError

pub type Blueprint = blueprints.Blueprint
pub type Section = blueprints.Section
pub type Quota = blueprints.Quota

pub type Form = forms.Form
pub type Question = forms.Question
pub type Key = keys.Key
pub type KeyEntry = keys.Entry
pub type Response = keys.Response
pub type Original = keys.Original
pub type ResponseError = keys.ResponseError
