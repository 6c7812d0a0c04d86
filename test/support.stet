// Helpers for the programs that check or time the built package.

import returns { AreaDefinition, AreaId, PrecinctId }

pub fn verify(is_right: Bool, problem: Str) {
  if not is_right { panic("{problem}") }
}

// The area has a run of precincts, whose ids count up from `first`.
pub fn area_of(area: Int, first: Int, size: Int) -> AreaDefinition {
  AreaDefinition.new(AreaId(area), List.filled_by(size, i => PrecinctId(first + i)))
}
