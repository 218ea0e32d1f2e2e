// What the routes' requests and replies have in common.
import json { Json }
import sql { Row }
import time { Date }
import unicode
import server/owned

// A name, or someone's reference. Spaces around it are refused, since these tell records apart.
pub type Name = Text
  where 1 <= it.char_count() <= 100 and it == unicode.trim(it),
    "must be 1 to 100 characters, with no space at either end"

// Names have the same key if they read the same. One that's pasted from a document often has other
// spaces or dashes than one that's typed. Keys are stored, so a change here needs a migration.
pub fn key_of(name: Str) -> Text {
  var plain = ""
  for c in unicode.name_key(name).chars {
    match c {
      '\u{2010}'..='\u{2015}' | '\u{2212}' => plain.push('-')
      '\u{2018}' | '\u{2019}' => plain.push('\'')
      'ı' => plain.push('i')
      else => if not is_invisible(c) { plain.push_char(c) }
    }
  }

  // In Turkish, I is the capital of ı, and İ that of i. name_key leaves İ as an i and a dot.
  unicode.words(plain).join(" ").replace("i\u{307}", "i")
}

fn is_invisible(c: Char) -> Bool {
  unicode.is_default_ignorable(c) or (unicode.category(c) == :control and not c.is_space())
}

pub type Description = Text where 1 <= it.char_count() <= 1000

// Reads a list's `after` and `limit` from the query string.
pub type Paging = owned.Wanted<100>

pub data Added is Json, Row { id: Int }

// Due dates go by UTC, wherever a member is.
pub fn today() -> Date { time.date(Clock.now()) }
