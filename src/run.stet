// A calculation, as it's saved.
import time
import ../share/figure { Figure }

// A form shows the message that follows each `where`.
pub type Title = Text
  where not it.is_blank() and it.char_count() <= 80, "Name the run, in up to 80 characters."

pub type Caption = Text where it.char_count() <= 80, "Keep this to 80 characters."

// What the owner says about a run. `place` is where it's running, such as a cluster and a job id.
pub data Details {
  title: Title,
  method: Caption,
  place: Caption,
  target: Figure,
  started: time.Date,
}

pub data Run { owner_id: Text, details: Details }
