// The examples in README.md run as they're shown.
import server/scenarios { run_command, write_file }
import ../main { with_tool }
import ./helpers { example }

const readme: Str = embed "../../README.md"
const example_log: Str = embed "../../examples/searches.csv"
const example_sweep: Str = embed "../../examples/sweep.csv"

fn indented(text: Str) -> Text {
  text.lines().map(line => if line.is_empty() { "" } else { "    {line}" }).join("\n")
}

test "the README's files are those in examples/" {
  start = example.lines()[..4].join("\n")
  expect readme.contains("\n\n{indented(each(start[..], example_log, example_sweep))}\n\n")
}

test "each of the README's runs shows what's really printed" with scenarios {
  runs = readme.lines().filter_map(line => line.strip_prefix("    $ out/parcels "))
  expect runs.size == 4
  with_tool(() => {
    write_file("examples/scans.csv", example)
    write_file("examples/searches.csv", example_log)
    write_file("examples/sweep.csv", example_sweep)
    for arguments in runs {
      shown = "$ out/parcels {arguments}\n{run_command(arguments).stdout}"
      expect readme.contains("\n\n{indented(shown)}\n\n")
    }
  })
}
