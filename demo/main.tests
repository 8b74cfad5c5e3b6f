import server/scenarios { CommandResult, run_command }

const orders: [u8] = embed "orders.csv"

test "the sample table is profiled" with scenarios {
  scenarios.run(main, autostart: false, () => {
    result = run_command("0.9", input: orders)
    expect result.exit_code == 0
    expect result.stdout.lines().filter(line => line.starts_with("\"")) == [
      `"order": text`,
      `"zip": text`,
      `"quantity": integer`,
      `"price": decimal`,
      `"shipped": date`,
      `"gift": boolean`,
      `"note": text`,
    ]
    expect result.stdout.contains(`row 7: "2026-11-31"`)
  })
}

test "a ragged row is skipped, and later rows keep their numbers" with scenarios {
  scenarios.run(main, autostart: false, () => {
    result = run_command("", input: "a,b\n1\n2,3")
    expect result.exit_code == 0 and result.stderr.contains("row 2 has 1 cell")
    expect result.stdout.contains(`row 3: "2"`)
  })
}

test "bad input is refused" with scenarios {
  scenarios.run(main, autostart: false, () => {
    for arguments in ["0", "1.5", "most", "0.9 0.9"] {
      expect run_command(arguments, input: orders).exit_code == 2
    }

    expect run_command("", input: "").exit_code == 1
    expect run_command("", input: "a\n\"open").exit_code == 1
  })
}

test "in a table of one column, an empty line is a blank" with scenarios {
  scenarios.run(main, autostart: false, () => {
    result = run_command("0.7", input: "quantity\n1\n\n\n2\nx\n3\n")
    expect result.stdout.starts_with("6 rows") and result.stdout.contains("blanks      2")
    expect result.stdout.contains(`row 6: "x"`)
  })
}
