import cli
import io
import system
import ./chart { Chart }
import ./seasons
import ./report
import ./source { Malformed }

const exit_unresolved: u8 = 1
const exit_no_inventory: u8 = 2  // A wrong command line gets this code too.
const exit_output_lost: u8 = 3

// Turns charts of orchard rows, one for each season and in any order, into a graft inventory.
//
// A chart has lines like these:
//   season 2024
//   units m
//   row A spacing 4
//     tree Gala on M9 planted 2015 x3
//     tree Fuji on M9 planted 2015 regrafted 2023
//     tree "Pink Lady" on G41 replanted 2022
//     empty
//     gap 6.5
//     at 30.5
//     grubbed 2023 to 35.5
//     spacing 2.5
//     tree Gala on M9 planted 2024 x2
//   row B spacing 5 added 2024
//   row "North 1" spacing 4 renamed 2024 from C
//
// Exits with 1 if a spot is unresolved, and with 2 if a chart is malformed or can't be read.
data Options { charts: Files }

type Files = List<cli.File> where it.size > 0

Options is cli.Cli { charts as "CHART" }

fn print_mistakes(malformed: Malformed) {
  for mistake in malformed.mistakes {
    io.print_error("{mistake.at.in_file(malformed.file)}: {mistake.message}")
  }
}

// Reports why, if it returns none.
fn load(file: cli.File) -> Chart? {
  chart.parse(file.text(), io.read(file.path())) catch e {
    match e {
      Malformed(malformed) => print_mistakes(malformed)
      io.Error(reason) => io.print_error("graftmap: {reason.unquoted()}")
    }

    none
  }
}

fn main() -> u8 {
  // A chart that's malformed, or contradicts another, never gives an inventory.
  claim if chart.parse failed _ or seasons.build failed _ {
    result == exit_no_inventory and io.with_stdout never called
  }

  claim before io.with_stdout(_) { seasons.build returned _ }

  // No chart is left out of the inventory.
  claim before seasons.build(given) {
    every load(_) returned loaded { loaded is some(each) and given.has(each) }
  }

  // Only the help is printed any other way.
  claim never uses Stdout except [io.with_stdout, cli.read, cli.report]

  // Unless the output is lost, the exit code says whether any tree has ever had a doubt.
  claim every seasons.build(_) returned built {
    if io.with_stdout returned _ {
      result == if report.doubts_in(built) > 0 { exit_unresolved } else { 0 }
    } else {
      result == exit_output_lost
    }
  }

  options = cli.read<Options>("graftmap") catch e { return cli.report(e) }
  charts = options.charts.filter_map(load)
  if charts.size < options.charts.size { return exit_no_inventory }

  inventory = report.write(seasons.build(charts)) catch malformed {
    print_mistakes(malformed)
    return exit_no_inventory
  }

  io.with_stdout(add => add(inventory.text)) catch e {
    return io.report(exit_output_lost, "graftmap: the output is incomplete: {e}")
  }

  if inventory.unresolved == 0 { return 0 }
  count = inventory.unresolved.with_noun("change is", "changes are")
  io.report(exit_unresolved, "graftmap: {system.unquoted_line(count)} unresolved")
}
