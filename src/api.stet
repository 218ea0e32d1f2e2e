// What the routes' requests and replies have in common.
import json { Json }
import sql { Row }
import time { Date }
import unicode
import server/owned

// A name, or someone's reference. Spaces around it are refused, since these tell records apart.
pub type Name = Text
  where 1 <= it.char_count() <= 100 and it == unicode.trim(it),
    "must be 1 to 100 characters, with no space at either end"

// Names have the same key if they read the same. One that's pasted from a document often has other
// spaces, dashes or widths than one that's typed. Keys are stored, so a change here needs a
// migration.
pub fn key_of(name: Str) -> Text {
  var plain = ""
  for c in unicode.name_key(name).chars {
    // In Turkish, İ is the capital of i, and name_key leaves it as an i and a dot.
    is_dot_on_i = c == '\u{307}' and plain.ends_with("i")
    if not is_dot_on_i and not is_invisible(c) { plain.push_char(plain_form(narrow_form(c))) }
  }

  // An accent may only now be next to a letter that it can join.
  unicode.nfc(unicode.words(plain).join(" "))
}

fn narrow_form(c: Char) -> Char {
  match c {
    '\u{ff01}'..='\u{ff5e}' => Char(u32(c) - 0xfee0)
    '\u{ff5f}' => '\u{2985}'
    '\u{ff60}' => '\u{2986}'
    else => c
  }
}

fn plain_form(c: Char) -> Char {
  match c {
    // Unicode files these with other punctuation and symbols, though all but the first are dashes.
    '\u{2043}' | '\u{2053}' | '\u{207b}' | '\u{208b}' | '\u{2212}' => '-'
    '`' | '\u{b4}' | '\u{2bc}' | '\u{2018}' | '\u{2019}' | '\u{201b}' => '\''
    'ı' => 'i'  // Its capital is I.
    else => if unicode.category(c) == :dash_punctuation { '-' } else { c }
  }
}

fn is_invisible(c: Char) -> Bool {
  unicode.is_default_ignorable(c) or (unicode.category(c) == :control and not c.is_space())
}

pub type Description = Text where 1 <= it.char_count() <= 1000

// Reads a list's `after` and `limit` from the query string.
pub type Paging = owned.Wanted<100>

pub data Added is Json, Row { id: Int }

// Due dates go by UTC, wherever a member is.
pub fn today() -> Date { time.date(Clock.now()) }
