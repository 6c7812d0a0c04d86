// What the writer says an area is made of.

import ./reports { PrecinctId }

pub type AreaId = distinct u32

// An area's whole list of precincts. One with none removes the area.
pub type AreaDefinition { pub readonly area: AreaId, pub readonly precincts: List<PrecinctId> }
  // The precincts are in order, and none is listed twice.
  claim every i in 1..@precincts.size { @precincts[i - 1] < @precincts[i] }

AreaDefinition is Equal

pub data RepeatedPrecinct { area: AreaId, precinct: PrecinctId }

RepeatedPrecinct is Shown {
  fn text(self) -> Text { "area {@area} lists precinct {@precinct} more than once" }
}

// Takes the precincts in any order. If any are repeated, it fails with the lowest of those.
pub fn AreaDefinition.new(area: AreaId, take precincts: List<PrecinctId>) -> AreaDefinition
    fails RepeatedPrecinct {
  spec given = old precincts

  claim succeeds == every precinct: PrecinctId { given.count_of(precinct) <= 1 }
  claim if succeeds {
    result.area == area and is_permutation(result.precincts, given)
  }

  claim if fails RepeatedPrecinct(repeat) {
    repeat.area == area
      and given.count_of(repeat.precinct) > 1
      and every lower: PrecinctId { lower >= repeat.precinct or given.count_of(lower) <= 1 }
  }

  precincts.sort_by_int(precinct => Int(precinct))
  for i in 1..precincts.size {
    if precincts[i] == precincts[i - 1] { fail RepeatedPrecinct { area, precinct: precincts[i] } }
  }

  AreaDefinition { area, precincts }
}
