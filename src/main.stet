// The command: reads the options and the scans, and prints the report.
import cli
import io
import ./journeys
import ./loads
import ./report
import ./scans { Watch }

// Rebuilds parcel journeys from patchy scans.
data Options {
  file: cli.FileOrDash,        // CSV with the columns parcel, time, place and event, or - for stdin
  window: loads.Window = 30m,  // how far apart the scans at one end of a load may be
}

Options is cli.Cli { file as "SCANS" }

fn main() -> u8 {
  options = cli.read<Options>("parcels") catch e { return cli.report(e) }
  input = io.reader_or_stdin(options.file.path()).read_all() catch e {
    return io.report(2, "parcels: {e}")
  }

  text = input.utf8() else return io.report(1, "parcels: the scans aren't UTF-8 text")
  parcels = scans.read_parcels(text) catch e { return io.report(1, "parcels: {e}") }
  network = journeys.build_network(parcels, options.window)
  latest = parcels.map(parcel => parcel.last_scan().time).max() else Moment.epoch()
  watch = Watch { now: latest, quiet_after: 24h }
  output = report.summary(parcels, network.loads)
    + report.loads_section(network.loads)
    + report.journeys_section(journeys.rebuild_all(parcels, network, watch))
  io.write_stdout(output) catch e { return io.report(3, "parcels: output was lost: {e}") }

  0
}
