// Where a request stands, and how long ago something was said. The server works both out.
import locale
import ../../src/age { Age }
import ../../src/board { RunSummary }
import ./day_words { days_ago }

// This has no icon, color or fill, so that it isn't taken for a label.
pub view RequestBadge(run: RunSummary) {
  if run.last_word is some(word) {
    <span class="badge request-badge">
      match word.stance {
        :asked => "Asked {days_ago(word.age.days)}"
        :defended => "Defended {days_ago(word.age.days)}"
      }
    </span>
  }
}

// Minutes or hours at first, and then the same calendar days as the badge.
pub view MessageAge(age: Age) {
  <time datetime="{age.since}" title={locale.date_time(age.since)}>
    match age.elapsed {
      some(elapsed) => "{locale.relative_time(age.since, age.since + elapsed)}"
      none => "{days_ago(age.days)}"
    }
  </time>
}
