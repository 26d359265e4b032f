// How a failed search is reported.

// A rule as the user gave it, so that each is one thing that they could loosen.
pub type Rule =
  // The count for this topic, which the items and bundles that aren't retired can't add up to.
  | quota(Text)
  // The bundle with these ids, which was too large for a form, or for what it still needed.
  | bundle(List<Text>)
  | never_together(List<Text>)
  // The blueprint's limit on reuse.
  | max_uses
  // The limit on reuse that the item with this id has for itself.
  | item_max_uses(Text)
  | max_shared
  // The whole form's total of this measure.
  | total(Text)
  | section_total(section: Text, measure: Text)

Rule is Shown {
  fn text(self) -> Text {
    match self {
      :quota(topic) => "the count for topic {topic}"
      :bundle(ids) => "the bundle of {ids.join(", ")}"
      :never_together(ids) => "the rule that keeps {ids.join(", ")} apart"
      :max_uses => "the limit on reuse (max_uses)"
      :item_max_uses(id) => "the limit on reuse of item {id}"
      :max_shared => "the limit on items that two forms share (max_shared)"
      :total(measure) => "the total of {measure}"
      :section_total(section, measure) => "the total of {measure} in section {section}"
    }
  }
}

pub data Blame { rule: Rule, times: Int }

// `impossible` means that no such forms exist. After `gave_up`, they may or may not.
pub type Outcome = impossible | gave_up

pub type Blocked {
  pub readonly outcome: Outcome,
  // The rule that blocked the search most.
  pub readonly rule: Rule,
  // Every rule that blocked it, from the most to the least.
  pub readonly blames: List<Blame>,
}
  claim not @blames.is_empty() and @blames[0].rule == @rule
  claim every blame in @blames { 0 < blame.times <= @blames[0].times }
  claim every at in 1..@blames.size { @blames[at].times <= @blames[at - 1].times }

Blocked is Shown {
  fn text(self) -> Text {
    match @outcome {
      :impossible => "no such forms exist; the main obstacle is {@rule}"
      :gave_up => "no forms were found within max_backtracks; the main obstacle was {@rule}"
    }
  }
}

// Takes the number of times that each rule blocked the search. A tie goes to the earlier rule.
pub fn blocked_by(outcome: Outcome, rules: [Rule], times: [Int]) -> Blocked {
  require times.size == rules.size and times.any(count => count > 0)
  claim result.outcome == outcome
  claim every count in times { count <= result.blames[0].times }
  claim any at in 0..rules.size {
    rules[at] == result.rule and times[at] == result.blames[0].times
  }

  // Every rule that blocked it is listed with its own count, and nothing else is.
  claim every at, count in times {
    if count > 0 { result.blames.has(Blame { rule: rules[at], times: count }) }
  }

  claim every blame in result.blames {
    any at in 0..rules.size { rules[at] == blame.rule and times[at] == blame.times }
  }

  all_blames = List.filled_by(rules.size, at => Blame { rule: rules[at], times: times[at] })
  var blames = all_blames.filter(blame => blame.times > 0)
  blames.sort_with((a, b) => a.times > b.times)
  Blocked { outcome, rule: blames[0].rule, blames }
}
