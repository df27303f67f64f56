// The query of a route that lists things a page at a time.
import server/http

pub type PageSize = Int where 1 <= it <= 1_000
pub const default_page_size = 100

// `from` is the previous page's `next`.
pub data Paging is http.Query { from: Text = "", limit: PageSize = default_page_size }
