// How a request asks for one page of a list.
import server/http

pub type PageSize = Int where 1 <= it <= 200

// `from` is the last page's `next`, or empty for the first page.
pub data PageQuery is http.Query { from: Text = "", limit: PageSize = 50 }
