// The blueprint: what every form has to cover, and how alike the forms may be.

import json { Json }

// Each form has exactly `count` items of this topic.
pub data Quota { topic: Text, count: Size }

// What the items' values of a measure add up to is at least `least`, and at most `most`.
pub data Total { measure: Text, least: Int? = none, most: Int? = none }

// Each case holds the measure that a section's questions are ordered by.
pub type Order = lowest_first(Text) | highest_first(Text)

internal fn Order.measure(self) -> Str {
  match self {
    :lowest_first(measure) | :highest_first(measure) => measure
  }
}

// A pinned section keeps its position among the sections, and the others are shuffled around it.
pub data Section {
  name: Text,
  quotas: List<Quota>,
  is_pinned: Bool = false,
  // These cover only the section's own questions.
  totals: List<Total> = [],
  // With none, the questions are shuffled. Either way, pins hold and bundles stay whole.
  order: Order? = none,
}

// Whether the section has no questions, and so isn't on any form.
internal fn Section.is_empty(self) -> Bool { @quotas.all(quota => quota.count == 0) }

// A limit of none is no limit.
pub data Blueprint {
  sections: List<Section>,
  // The most forms that may have any one item, unless that item has a limit of its own.
  max_uses: Size? = none,
  // The most items that any two forms may have in common.
  max_shared: Size? = none,
  // These cover all of a form's questions.
  totals: List<Total> = [],
}

pub Blueprint is Json

pub type BlueprintError =
  | duplicate_section(Text)
  | duplicate_topic(Text)
  // The bundle with these ids has topics in two sections, so it couldn't be kept in one piece.
  | bundle_spans_sections(List<Text>)
  // Each of these holds the measure of the total or the order that's at fault.
  | total_without_ends(Text)
  | least_above_most(Text)
  | unknown_measure(Text)
  | duplicate_total(Text)

BlueprintError is Shown {
  fn text(self) -> Text {
    match self {
      :duplicate_section(name) => "two sections are named {name}"
      :duplicate_topic(topic) => "topic {topic} is counted twice"
      :bundle_spans_sections(ids) => "the bundle of {ids.join(", ")} has topics in two sections"
      :total_without_ends(measure) => "a total of {measure} has neither a least nor a most"
      :least_above_most(measure) => "a total of {measure} has its least above its most"
      :unknown_measure(measure) => "no item has the measure {measure}"
      :duplicate_total(measure) => "one list has two totals of {measure}"
    }
  }
}
