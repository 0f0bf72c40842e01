// How numbers and lists are written.

pub fn metres(decimetres: Int) -> Text { "{(F64(decimetres) / 10.0).to_fixed(1)} m" }

// "A", "A and B" or "A, B and C".
pub fn listed(items: [Text]) -> Text {
  last = items.last() else return ""
  if items.size == 1 { last } else { "{items[..items.size - 1].join(", ")} and {last}" }
}

expect [listed(["A"]), listed(["A", "B"]), listed(["A", "B", "C"])]
  == ["A", "A and B", "A, B and C"]
