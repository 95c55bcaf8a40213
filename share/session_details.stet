// What a coach says about a session when they post it.
import ./music_time { MusicTime }

pub type SessionTitle = Text
  where not it.is_blank() and it.char_count() <= 60, "Enter a name of up to 60 characters."

pub type SessionNote = Text where it.char_count() <= 500, "Keep the note to 500 characters."

pub data SessionDetails { title: SessionTitle, time: MusicTime, note: SessionNote }
