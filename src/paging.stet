// What the routes that send a list have in common.
import json { Json }
import server/http

pub type PageSize = Int where 1 <= it <= 500
pub const usual_size = 100

// `cursor` is the `next` of the page before.
pub data Wanted is http.Query { cursor: Text = "", limit: PageSize = usual_size }

pub data Page<T> { items: List<T>, next: Text? }
pub Page<T: Json> is Json
