// Election returns by precinct and candidate, with snapshots that never change.

pub module

import ./reports

pub type PrecinctId = reports.PrecinctId
pub type CandidateId = reports.CandidateId
pub type Count = reports.Count
pub type Report = reports.Report
pub type RepeatedCandidate = reports.RepeatedCandidate
