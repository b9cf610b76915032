// Parts of requests and replies that several routes share.
import json { Json }
import sql { Row }
import server/http
import server/owned

pub type Name = Text
  where not it.is_blank() and it.char_count() <= 100, "must have 1 to 100 characters"

pub type Reason = Text
  where not it.is_blank() and it.char_count() <= 500, "must have 1 to 500 characters"

pub data Voiding is Json { reason: Reason }

// A list's `after` and `limit`, from the query string.
pub type Paging = owned.Wanted<200>

pub data BySeller is http.Query { seller_id: Int? }

pub data Added is Json, Row { id: Int }
