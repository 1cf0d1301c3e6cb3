// The kinds of finding, in the order that the summary counts them. The accepted file calls each
// kind that it may have by its name.

pub table Kind | label: Str        | plural: Str        | can_be_accepted: Bool {
  misleading   | "misleading name" | "misleading names" | true
  swapped      | "swapped variant" | "swapped variants" | true
  reused_name  | "reused name"     | "reused names"     | false
  unjudged     | "unjudged name"   | "unjudged names"   | true
  duplicate    | "duplicate"       | "duplicates"       | true
  unused_entry | "unused entry"    | "unused entries"   | false
}
