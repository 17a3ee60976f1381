// The examples in README.md run as they're shown.
import server/scenarios { run_command }
import ../main { with_tool }

const readme: Str = embed "../../README.md"
const example_log: Str = embed "../../examples/searches.csv"
const example_sweep: Str = embed "../../examples/sweep.csv"

fn indented(text: Str) -> Text {
  text.lines().map(line => if line.is_empty() { "" } else { "    {line}" }).join("\n")
}

test "the README's round shows what's really printed" with scenarios {
  (options, log) =
    each(("", example_log), ("--searches -", example_log), ("--searches -", example_sweep))
  with_tool(() => {
    output = run_command("example.csv --only sheets {options}", input: log).stdout
    (_, some(section)) = output.cut_text("\n\n") else panic("the sheets follow the counts")
    expect readme.contains(indented(section)) and readme.contains(indented(log))
  })
}
