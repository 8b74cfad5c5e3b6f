// What a profile has found, as plain data.

import ./pattern_counts { PatternCount }
import ./sample { Sample }
import ./types { Type }

pub data Report {
  rows: Size,
  skipped_rows: Size,  // These aren't part of `rows`, or of any other count.
  columns: List<ColumnReport>,
}

pub data ColumnReport {
  name: Text,
  blanks: Size,
  nonblanks: Size,
  proposal: Candidate?,          // This is none if every value was blank.
  candidates: List<Candidate>,   // One for each of `Type.all`, whether or not it would do.
  leading_zeros: Sample,         // Any of these rules out integer, decimal and float.
  lengths: List<LengthCount>,    // Of the nonblank values, shortest first.
  patterns: List<PatternCount>,  // Commonest first. Each nonblank value is counted under just one.
}

// How well a type suits a column. A blank neither fits nor is an exception.
pub data Candidate { kind: Type, fitting: Int, exceptions: Sample }

// The length is in Unicode code points.
pub data LengthCount { length: Int, count: Int }
