// All that the secretary has pasted or chosen. Everything else on the page is worked out from this.
import json { Json }
import time { Date }
import ./reading/written_dates { DateOrder }
import ./rules/turnout { Minimum }

// `listed_on` is when the rehearsals were entered, which gives a year to those that have none.
// `dismissed` has the fingerprints of the replies that she doesn't want to be asked about again.
pub data Sources {
  roster: Text = "",
  rehearsals: Text = "",
  replies: Text = "",
  listed_on: Date,
  order: DateOrder = :day_first,
  minimums: List<Minimum> = [],
  dismissed: List<Text> = [],
  signature: Text = "",
}

pub Sources is Json
