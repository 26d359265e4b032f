// A caller who only prints a failure still has to be told the right rule, item or outcome.

import variedforms { Bank, BankError, BlueprintError, Response, ResponseError, Rule }
import ./helpers { asking, blockage, items_on }

fn rule_text(rule: Rule) -> Text { "{rule}" }
fn bank_error_text(error: BankError) -> Text { "{error}" }
fn blueprint_error_text(error: BlueprintError) -> Text { "{error}" }

test rule_text {
  :quota("maps")                => "the count for topic maps"
  :bundle(["a", "b"])           => "the bundle of a, b"
  :never_together(["a", "b"])   => "the rule that keeps a, b apart"
  :max_uses                     => "the limit on reuse (max_uses)"
  :item_max_uses("a")           => "the limit on reuse of item a"
  :max_shared                   => "the limit on items that two forms share (max_shared)"
  :total("points")              => "the total of points"
  :section_total("A", "points") => "the total of points in section A"
}

test "a search that gave up doesn't say that no forms exist" {
  bank = Bank.new(items_on("maps", 2), never_together: [["maps0", "maps1"]])
  blocked =
    blockage(bank, asking([("maps", 2)]), 1, max_backtracks: 0) else panic("it found a form")
  expect "{blocked}"
    == "no forms were found within max_backtracks; the main obstacle was {blocked.rule}"
}

test bank_error_text {
  :duplicate_id("a")          => "two items have the id a"
  :unknown_id("a")            => "no item has the id a"
  :no_such_pinned_choice("a") => "item a pins a choice that it doesn't have"
  :measure_out_of_range("a")  => "item a has a measure beyond a billion either way"
  :listed_twice("a")          => "item a is listed twice in one bundle or group"
  :in_two_bundles("a")        => "item a is in two bundles"
  :bundled_with_enemy("a")    => "item a is bundled with an item that it must never meet"
  :opposite_pins("a")         => "the bundle of item a is pinned both first and last"
}

test blueprint_error_text {
  :duplicate_section("A")            => "two sections are named A"
  :duplicate_topic("maps")           => "topic maps is counted twice"
  :bundle_spans_sections(["a", "b"]) => "the bundle of a, b has topics in two sections"
  :total_without_ends("points")      => "a total of points has neither a least nor a most"
  :least_above_most("points")        => "a total of points has its least above its most"
  :unknown_measure("pionts")         => "no item has the measure pionts"
  :duplicate_total("points")         => "one list has two totals of points"
}

test "a response that's refused is described by its positions" {
  expect "{ResponseError.no_such_question(2)}" == "the form has no question at position 2"
  error = ResponseError.no_such_choice(Response { question: 1, choice: 3 })
  expect "{error}" == "the question at position 1 has no choice at position 3"
}
