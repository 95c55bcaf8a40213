// The part of a session in which music is played.

pub type Minutes = Int where 5 <= it <= 720, "Enter from 5 to 720 minutes."
pub type Changeover = Int where 0 <= it <= 300, "Enter from 0 to 300 seconds."

// `changeover` is the seconds that are left between two turns, for one pair to clear the ice.
pub data MusicTime { starts: Moment, minutes: Minutes, changeover: Changeover }

pub fn MusicTime.seconds(self) -> Int { @minutes * 60 }

pub fn MusicTime.after(self, seconds: Int) -> Moment { @starts + 1s * seconds }
pub fn MusicTime.ends(self) -> Moment { @after(@seconds()) }

// This is negative before the start.
pub fn MusicTime.seconds_at(self, moment: Moment) -> Int {
  // The line and its claims both call this, so only this claim would notice a mistake in it.
  spec micros = moment.micros() - @starts.micros()
  claim if micros >= 0 { result == micros / 1_000_000 } else { result <= 0 }

  (moment - @starts).ms() / 1000
}

pub fn MusicTime.overlaps(self, other: MusicTime) -> Bool {
  @starts < other.ends() and other.starts < @ends()
}
