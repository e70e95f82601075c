// The lab's calendar. Everyone gets Finland's date, so that all agree on how old a reading is.
import time
import tzdata

const helsinki = tzdata.load("Europe/Helsinki") else panic("that zone is in the database")

pub fn day_of(moment: Moment) -> time.Date { helsinki.to_local(moment).date }
