import profiler { Profile }
import server/scenarios { CommandResult, run_command }

const orders: [u8] = embed "orders.csv"

test "the sample table is profiled" with scenarios {
  scenarios.run(main, autostart: false, () => {
    result = run_command("0.9", input: orders)
    expect result.exit_code == 0
    expect result.stdout.lines().filter(line => line.starts_with("\"")) == [
      `"order": text`,
      `"zip": text`,
      `"quantity": integer`,
      `"price": decimal`,
      `"shipped": date`,
      `"gift": boolean`,
      `"note": text`,
    ]
    expect result.stdout.contains(`row 7: "2026-11-31"`)
  })
}

test "a ragged row is skipped, and later rows keep their numbers" with scenarios {
  scenarios.run(main, autostart: false, () => {
    result = run_command("", input: "a,b\n1\n2,3")
    expect result.exit_code == 0 and result.stderr.contains("row 2 has 1 cell")
    expect result.stdout.contains(`row 3: "2"`)
  })
}

test "bad input is refused" with scenarios {
  scenarios.run(main, autostart: false, () => {
    for arguments in ["0", "1.5", "most", "0.9 0.9"] {
      expect run_command(arguments, input: orders).exit_code == 2
    }

    expect run_command("", input: "").exit_code == 1
    expect run_command("", input: "a\n\"open").exit_code == 1
  })
}

test "in a table of one column, an empty line is a blank" with scenarios {
  scenarios.run(main, autostart: false, () => {
    result = run_command("0.7", input: "quantity\n1\n\n\n2\nx\n3\n")
    expect result.stdout.starts_with("6 rows") and result.stdout.contains("blanks      2")
    expect result.stdout.contains(`row 6: "x"`)
  })
}

fn numbers_and_a_stray(last: Size) -> Text {
  "n\n{List.filled_by(last, index => "{index + 1}\n").join("")}x\n"
}

test "the default tolerance excuses one value in a hundred, and no more" with scenarios {
  scenarios.run(main, autostart: false, () => {
    excused = run_command("", input: numbers_and_a_stray(99)).stdout
    expect excused.contains(`"n": integer`)
    expect excused.contains("exceptions  1 of 100 would fail integer\n              row 101: ")

    refused = run_command("", input: numbers_and_a_stray(98)).stdout
    expect refused.contains(`"n": text`)
    expect refused.contains("near miss   1 of 99 would fail integer\n              row 100: ")
  })
}

test "empty lines before the header are dropped, and take no row numbers" with scenarios {
  scenarios.run(main, autostart: false, () => {
    expect run_command("", input: "\n\nqty\n1\n\n2\n").stdout == """
      3 rows, 1 column (1 row skipped)

      "qty": integer
        blanks      1
        lengths     always 1
        patterns    2  9  row 2: "1"

      """
  })
}

test "input that isn't UTF-8 gets no report" with scenarios {
  scenarios.run(main, autostart: false, () => {
    result = run_command("", input: concat(["a\n", [u8(0xff)], "\n"]))
    expect result.exit_code == 1 and result.stdout == ""
  })
}

// A cell, and one way that a CSV file may have it.
table Cell   | value: Str | written: Str {
  empty      | ""         | ""
  quotes     | ""         | `""`
  space      | " "        | " "
  number     | "12"       | "12"
  word       | "x"        | "x"
  comma      | "a,\"b"    | `"a,""b"`
  empty_line | "a\n\nb"   | "\"a\n\nb\""
  crlf       | "a\r\nb"   | "\"a\r\nb\""
}

test "the report is that of the table which was written" (cells: List<Cell>) with scenarios {
  names: List<Text> = ["a", "b", "c"].first_items(each(1, 2, 3)).map(name => Text(name))
  ending = each("\n", "\r\n")
  var input = names.join(",") + ending, profile = Profile.new(names)
  profile.skip()
  for row in cells[..cells.size - cells.size % names.size].chunks(names.size) {
    input.add(row.map(cell => cell.written).join(",") + ending)
    profile.add(row.map(cell => Text(cell.value)))
  }

  scenarios.run(main, autostart: false, () => {
    expect run_command("0.5", input: input).stdout == "{profile.report(0.5)}\n"
  })
}
