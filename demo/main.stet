// Profiles the CSV on standard input, whose first row names the columns. Its one optional argument
// is the tolerance, such as 0.95.
//
// Rows are numbered with the header as row 1. An empty line isn't a row.

import csv
import io
import profiler { Profile, Share, Tolerance }
import system

const default_tolerance: Tolerance = 0.99

fn read_tolerance() -> Tolerance? {
  match Env.args() {
    [] => default_tolerance
    [argument] => Tolerance.of(try Share.read(try argument.utf8()))
    else => none
  }
}

// The profile is none until the header has gone by.
fn add_rows(edit profile: Profile?, rows: [List<Text>]) {
  for row in rows {
    if edit profile is some(started) {
      started.add(row) catch problem {
        Log.line("skipped: {problem}")
        started.skip()
      }
    } else {
      var started = Profile.new(row)
      started.skip()
      profile = started
    }
  }
}

fn main() -> u8 {
  tolerance = read_tolerance() else {
    Log.line("the only argument is a tolerance above 0 and at most 1, such as 0.95")
    return 2
  }

  var reader = csv.chunk_reader(',', system.no_limit), profile: Profile? = none
  while io.read_stdin_chunk() is some(chunk) { add_rows(edit profile, reader.add(chunk)) }
  add_rows(edit profile, reader.end())

  finished = profile else {
    Log.line("the input has no header row")
    return 1
  }

  Console.print("{finished.report(tolerance)}")
  0
}
