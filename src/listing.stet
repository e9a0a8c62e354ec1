// The query and the reply that all paged lists share.
import json { Json }
import server/http
import server/store

pub type PageSize = Int where 1 <= it <= 1_000
pub data Paging is http.Query { cursor: Text = "", limit: PageSize = 100 }

pub data Listing<T> { items: List<T>, next: Text? }
pub Listing<T: Json> is Json { writes_null = true }

pub fn Listing.of<T: Owned>(take page: store.Page<T>) -> Listing<T> {
  Listing { items: page.items, next: page.next }
}
