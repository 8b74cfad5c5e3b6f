// Profiles the CSV on standard input, whose first row names the columns. Its one optional argument
// is the tolerance, such as 0.95.
//
// Rows are numbered with the header as row 1. An empty line isn't a row, except in a table of one
// column, where that's how a blank is written.

import csv
import io
import profiler { Profile, Share, Tolerance }
import streams
import system

const default_tolerance: Tolerance = 0.99

fn read_tolerance() -> Tolerance? {
  match Env.args() {
    [] => default_tolerance
    [argument] => Tolerance.of(try Share.read(try argument.utf8()))
    else => none
  }
}

// The profile is none until the header has gone by.
fn add_row(edit profile: Profile?, row: [Text]) {
  if edit profile is some(started) {
    started.add(row) catch problem {
      Log.line("skipped: {problem}")
      started.skip()
    }
  } else {
    var started = Profile.new(row)
    started.skip()
    profile = started
  }
}

// This goes line by line, since csv's other readers of streams drop an empty line unseen.
fn read_profile() -> Profile? {
  var lines = streams.LineReader.new(system.no_limit), profile: Profile? = none
  var rows = csv.line_reader_with(csv.Options { max_row_bytes: system.no_limit })
  while lines.next(() => io.read_stdin_chunk()) {
    match rows.add_line(lines.line_with_ending()) {
      :row => add_row(edit profile, rows.row)
      :need_input => if not rows.is_mid_row() and profile?.names().size == 1 {
        add_row(edit profile, [""])
      }
      :invalid(kind) => fail csv.ParseError { line: rows.error_line(), kind }
    }
  }

  if rows.end() is :invalid(kind) { fail csv.ParseError { line: rows.error_line(), kind } }
  profile
}

fn main() -> u8 {
  tolerance = read_tolerance() else {
    Log.line("the only argument is a tolerance above 0 and at most 1, such as 0.95")
    return 2
  }

  profile = read_profile() else {
    Log.line("the input has no header row")
    return 1
  }

  Console.print("{profile.report(tolerance)}")
  0
}
