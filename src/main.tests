// These tests run the real main on a simulated machine.
import server/scenarios { CommandResult, run_command, start_command, write_file }

const chart_2021: [u8] = embed "../examples/2021.chart"
const chart_2024: [u8] = embed "../examples/2024.chart"
const inventory: [u8] = embed "../examples/inventory.txt"

fn with_examples(scene: fn()) {
  scenarios.run(main, autostart: false, () => {
    write_file("examples/2021.chart", chart_2021)
    write_file("examples/2024.chart", chart_2024)
    scene()
  })
}

test "the example has one unresolved spot" with scenarios {
  with_examples(() => {
    expect run_command("examples/2024.chart examples/2021.chart") == CommandResult {
      exit_code: 1,
      stdout: inventory.utf8_lossy(),
      stderr: "graftmap: 1 change is unresolved\n",
    }
  })
}

test "either note settles it" with scenarios {
  (years, expected) = each(
    ("planted 2015 regrafted 2024", "2015 9 regrafted Gala 2015 > Fuji 2024"),
    ("replanted 2024", "2024 0 replacement Fuji 2024"),
  )
  with_examples(() => {
    write_file("mended", chart_2024.replace("planted 2015  # nobody", "{years} #"))
    ended = run_command("examples/2021.chart mended")
    expect ended.exit_code == 0 and ended.stderr == ""
    lines = ended.stdout.lines().map(line => line.words().list().join(" "))
    expect lines.has("A 22.5 m Fuji M9 {expected}")
  })
}

test "every bad file is reported, and there's no inventory" with scenarios {
  with_examples(() => {
    write_file("a", "season 24")
    write_file("b", concat(["season 2024\n ", [0xe9]]))
    expect run_command("a examples/2021.chart missing b") == CommandResult {
      exit_code: 2,
      stderr: "a:1:8: expected a year of four digits, but found '24'\n"
        + "graftmap: missing: no such file or folder\n"
        + "b:2:2: this isn't UTF-8 text\n",
    }
  })
}

test "charts that contradict each other give no inventory" with scenarios {
  with_examples(() => {
    write_file("again", "season 2021")
    expect run_command("examples/2021.chart again") == CommandResult {
      exit_code: 2,
      stderr: "again:1:8: examples/2021.chart is also a chart of 2021\n",
    }
  })
}

test "it needs a chart, and its help shows the notation" with scenarios {
  with_examples(() => {
    expect run_command("").exit_code == 2
    expect run_command("--help").stdout.contains("row A spacing 4")
  })
}

test "a reader that goes away ends the tool with 141" with scenarios {
  with_examples(() => {
    process = start_command("examples/2021.chart")
    process.close_output()
    expect process.wait_for_exit(1m) == 141
  })
}
