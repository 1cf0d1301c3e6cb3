// The kinds of finding, in the order that the summary counts them.

pub table Kind | label: Str        | plural: Str {
  misleading   | "misleading name" | "misleading names"
  swapped      | "swapped variant" | "swapped variants"
  reused_name  | "reused name"     | "reused names"
  unjudged     | "unjudged name"   | "unjudged names"
  duplicate    | "duplicate"       | "duplicates"
}
