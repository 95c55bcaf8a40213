// What a pair asks to have played.

pub table Dance | label: Str {
  rhythm        | "Rhythm dance"
  free          | "Free dance"
  pattern       | "Pattern dance"
  exhibition    | "Exhibition"
}

// A senior free dance runs to 4:10. No session is under five minutes, so any one turn fits an empty
// session, and none can hold up the list for good.
pub type Seconds = Int where 1 <= it <= 300

pub data Length { seconds: Seconds }

pub Length is Shown {
  fn text(self) -> Text { minutes_and_seconds(@seconds) }
}

pub Length is FromText {
  misfit = "must be minutes and seconds, such as 2:50, up to 5:00"

  // A number by itself is whole minutes.
  fn read(text: Str) -> Length? {
    (before, after) = text.trim().cut(':')
    digits = after else "00"
    (minutes, seconds) = (try before.parse_digits(10), try digits.parse_digits(10))
    if digits.size != 2 or minutes > 59 or seconds > 59 { return none }
    Length { seconds: try Seconds.of(minutes * 60 + seconds) }
  }
}

pub type MusicTitle = Text where it.char_count() <= 80, "Keep the title to 80 characters."

pub data Music { dance: Dance, title: MusicTitle, length: Length }

// Such as "Free dance · Bolero".
pub fn describe(music: Music) -> Text {
  if music.title.is_blank() { music.dance.label } else { "{music.dance.label} · {music.title}" }
}

// Such as "2:05" or "75:00".
pub fn minutes_and_seconds(seconds: Int) -> Text { "{seconds / 60}:{(seconds % 60).zero_pad(2)}" }
