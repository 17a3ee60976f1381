// The command line. The comments on `Options` and its fields are the text of --help.
import cli
import time
import ./loads
import ./scans { Parcel }

// Rebuilds parcel journeys from patchy scans, and lists where to look for the quiet ones.
pub data Options {
  file: cli.FileOrDash,  // CSV with the columns parcel, time, place and event, or - for stdin
  window: loads.Window = 30m,  // how far apart the scans at one end of a load may be
  quiet_after: Patience = 24h,  // how long a parcel may go unscanned before it's searched for
  now: time.Timestamp?,  // the present, such as 2027-01-06T09:00:00Z (the latest scan by default)
  searches: cli.FileOrDash?,  // a search log: CSV with the columns parcel, time, place and result
  only: Section?,  // print just this part
  parcels: List<Text>,  // print just what concerns this parcel
}

pub Options is cli.Cli {
  file as "SCANS",
  now as "--now WHEN",
  searches as "--searches FILE",
  only as "--only",
  parcels as "--parcel ID"
}

pub fn Options.shows(self, section: Section) -> Bool {
  if @only is some(only) { return only == section }
  section is not :sheets or @searches is not none
}

pub fn Options.concerns(self, parcel: Parcel) -> Bool {
  @parcels.is_empty() or @parcels.has(parcel.id)
}

pub type Patience = Duration where it >= 0s, "can't be negative"

pub type Section = loads | journeys | search | sheets
