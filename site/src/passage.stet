// The settled years as they're played back. The rules have already decided how they go.
import ./rules/years { Year }

// A brood leaves over this much of its year.
const hatching_share = 0.7

// `clock` is how many years have gone by since the first of them began.
pub data Passage { years: List<Year>, clock: F64 }

pub fn Passage.is_done(self) -> Bool { @years.is_empty() or @clock >= F64(@years.size) }

pub fn Passage.begun_count(self) -> Int { (@clock + 1.0).floor().to_int_clamped(0, @years.size) }

pub fn Passage.latest(self) -> Year? { @years.get(@begun_count() - 1) }

// How many of a year's young have set off.
pub fn Passage.hatched(self, index: Int) -> Int {
  young = @years[index].young
  ((@clock - F64(index)) / hatching_share * F64(young)).to_int_clamped(0, young)
}

pub fn Passage.total_hatched(self) -> Int { List.filled_by(@years.size, i => @hatched(i)).sum() }

// How many years ago one of a brood set off.
pub fn Passage.age_of(self, index: Int, sibling: Int) -> F64 {
  @clock - F64(index) - hatching_share * F64(sibling) / F64(@years[index].young)
}
