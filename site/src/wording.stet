// Puts the rules' answers into words.
import time
import ./rules/route { weekday_of }
import ./rules/visit { Landing }

// Such as "Tue 4 May".
pub fn short_date(date: time.Date) -> Text {
  "{weekday_of(date).label[..3]} {date.day} {time.month_names[date.month - 1][..3]}"
}

pub fn landing(how: Landing) -> Text {
  match how {
    :berth => "Walk off at the quay"
    :anchor(boats) => "{boats.seats} seats every {boats.interval} min, {boats.crossing} min across"
  }
}
