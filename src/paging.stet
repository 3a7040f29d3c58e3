// What the routes that send a list in pages have in common.
import server/http

pub type PageSize = Int where 1 <= it <= 200

pub const default_page_size = 50

// `from` is the `next` of the page before.
pub data PageWanted is http.Query { from: Text = "", limit: PageSize = default_page_size }
