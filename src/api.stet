// What the routes' requests and replies have in common.
import json { Json }
import sql { Row }
import time { Date }
import unicode
import server/owned

// A name, or someone's reference. Spaces around it are refused, since these tell records apart.
pub type Name = Text
  where 1 <= it.char_count() <= 100 and it == unicode.trim(it),
    "must be 1 to 100 characters, with no space at either end"

pub type Description = Text where 1 <= it.char_count() <= 1000

// Reads a list's `after` and `limit` from the query string.
pub type Paging = owned.Wanted<100>

pub data Added is Json, Row { id: Int }

// Due dates go by UTC, wherever a member is.
pub fn today() -> Date { time.date(Clock.now()) }
