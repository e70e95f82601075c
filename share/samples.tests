// Sample figures, days and readings, for any test. The helpers for scenes are in src/helpers.tests.
import time
import ./figure { Figure }
import ./readings { Reading, Restart }

pub fn figure(text: Str) -> Figure { Figure.read(text) else panic("that isn't a figure") }

// Scenes begin on Monday 2027-03-01, which is day 0.
pub fn day(number: Int) -> time.Date {
  time.Date { year: 2027, month: 3, day: 1 }.plus_days(number) else panic("that's too far off")
}

// One reading a day for each of `errors`, such as "5 4 1e-3", at steps 100, 200 and so on. A word
// can give its own count, as in "50:1e-3", and a mark before that, as in "new_attempt:50:1e-3".
pub fn daily(errors: Str, ending: Int = 0) -> List<Reading> {
  words = errors.words().list()
  List.filled_by(words.size, i => {
    parts = words[i].split(':').list().reversed()
    Reading {
      id: "{i}",
      step: parts.get(1).map(it => it.to_int() else panic("not a count")) else (100 * (i + 1)),
      error: figure(parts[0]),
      day: day(ending - words.size + 1 + i),
      restart: parts.get(2).map(it => Restart.from_name(it) else panic("not a mark")),
    }
  })
}

// Its second attempt is improving, but hasn't yet beaten the best of its first.
pub const second_attempt_run = "1e-3 1e-5 2e-5 3e-5 new_attempt:100:1e-1 200:1e-2 300:1e-3 400:1e-4"

// It was continued after its third reading, and is swinging.
pub const continued_run = "1e-3 1e-5 2e-5 continued:50:3e-5 150:2e-5"
