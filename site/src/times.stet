// How the screens say when. A surface can take a day to dry, and a job can stay in hand overnight,
// so a time of day alone would mislead.
import locale

pub fn day_and_time(at: Moment) -> Text {
  "{locale.moment_date(at, :short_weekday)} {locale.moment_time(at)}"
}
