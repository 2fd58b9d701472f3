// Takes a text as it was given to the words that it's judged by. Comments, templates, phrases and
// sections are all read here, so the rest of the library only ever sees plain words.
import ./markup { Reading }
import ./words { Words }

// A text's words, once its markup and invisible characters have been read. This is for claims,
// since words borrow their plain text. Code holds that in a Reading, and calls `words_in`.
pub spec fn words_of(source: Str) -> Words { words.split(markup.plain_of(source)) }

pub fn words_in(reading: Reading) -> Words { words.split(reading.plain) }

pub fn keys_of(source: Str) -> List<Text> {
  claim result == words_of(source).keys

  reading = markup.read(source)
  words_in(reading).keys
}

pub fn count_words(source: Str) -> Size { words.count(markup.plain_of(source)) }
