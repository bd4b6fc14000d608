// How a figure, a limit and a page of a list are shown in a reply.
import big { Integer }
import format
import json { Json }
import server/http
import ./catalog { Catalog }
import ./explanations { Explanation }
import ./limits { Broken, Limit, Measured }

pub data Paging is http.Query { offset: Size = 0, limit: Int where 1 <= it <= 100 = 100 }
pub data Listing<T> { total: Int, items: List<T> }
pub Listing<T: Json> is Json

// Only the page's items are shown, since one can be large.
pub fn Paging.of<T, View>(self, all: [T], show: fn(T) -> View) -> Listing<View> {
  Listing { total: all.size, items: all[min(@offset, all.size)..].first_items(@limit).map(show) }
}

// A figure is sent as text, since many JSON readers would round a large number.
pub fn figure(amount: Integer?) -> Text {
  if amount is some(exact) { exact.decimal() } else { "unbounded" }
}

pub data LimitView is Json { limit: format.Flat<Limit>, figure: Text, over: Bool }

pub fn limit_view(item: Measured) -> LimitView {
  LimitView { limit: format.Flat(item.limit), figure: figure(item.figure), over: item.is_over() }
}

pub data ExplainedView is Json { item: format.Flat<LimitView>, why: format.Flat<Explanation> }

pub fn explained_view(catalog: Catalog, item: Measured) -> ExplainedView {
  ExplainedView {
    item: format.Flat(limit_view(item)),
    why: format.Flat(explanations.explain(catalog, item)),
  }
}

pub data BrokenView is Json { item: format.Flat<ExplainedView>, was: Text }

pub fn broken_view(after: Catalog, found: Broken) -> BrokenView {
  BrokenView { item: format.Flat(explained_view(after, found.now)), was: figure(found.was) }
}
