// Lining up two rows' counts, to tally their differences or to list them.

part of precincts

// Says whether two rows can be compared lane by lane.
fn are_alike(a: Row, b: Row) -> Bool { a.ballot == b.ballot and a.is_compact() and b.is_compact() }

inline fn Precincts.votes_at(self, row: Row, position: Int?) -> u32? {
  claim (result is none) == (position is none)
  claim if @owns(row) and position is some(at) and row.report.counts.get(at) is some(count) {
    result == count.votes
  }

  @spill.votes_at(row, try position)
}

// Visits each candidate who is in either sorted list, in order, with their position in each. To the
// caller's invariant, those below `next` are done.
inline fn each_pair(
  left: [CandidateId],
  right: [CandidateId],
  edit next: ProofOnly<Int>,
  visit: fn(CandidateId, Int?, Int?),
) {
  spec are_sorted = are_ascending(left) and are_ascending(right)

  proved require next == 0
  claim if are_sorted {
    are_done_before(left, left.size, next) and are_done_before(right, right.size, next)
  }

  var i = 0, j = 0
  while i < left.size or j < right.size {
    invariant if are_sorted {
      are_done_before(left, i, next) and are_done_before(right, j, next)
    }

    if j == right.size or (i < left.size and left[i] < right[j]) {
      visit(left[i], i, none)
      next = proof_only(Int(left[i]) + 1)
      i += 1
    } else if i == left.size or right[j] < left[i] {
      visit(right[j], none, j)
      next = proof_only(Int(right[j]) + 1)
      j += 1
    } else {
      visit(left[i], i, j)
      next = proof_only(Int(left[i]) + 1)
      i += 1
      j += 1
    }
  }
}
