// The office reads how each item of expense stands.
import json { Json }
import server/http { Request, SignedIn }
import server/verbs { Verbs }
import ./access
import ./amounts { Money }
import ./expenses { Item }
import ./names { Code }
import ./paging { Page, PageSize }

pub fn add_routes(edit router: http.Router<Text>) { router.read("GET /expenses", list) }

data ItemLine is Json {
  voyage: Text,
  item: Text,
  accrual: Money,
  invoiced: Money,
  accrued: Money,
  expenses: Money,
  awaited: Bool,
}

fn item_line(voyage: Str, item: Str, row: Item) -> ItemLine {
  ItemLine {
    voyage,
    item,
    accrual: row.accrual,
    invoiced: row.invoiced,
    accrued: row.accrued(),
    expenses: row.invoiced + row.accrued(),
    awaited: row.is_awaited(),
  }
}

data Search is http.Query {
  voyage: Code?,
  awaited: Bool?,
  cursor: Text = "",
  limit: PageSize = paging.usual_size,
}

fn list(caller: SignedIn<Text>, request: Request, search: Search) -> Page<ItemLine> {
  access.read_as_office(caller, request, state => {
    rows = if search.voyage is some(code) {
      state.items.all().under(code)
    } else {
      state.items.all()
    }

    page = rows.page(search.cursor, search.limit, ((voyage, item), row) => {
      is_wanted = search.awaited is none or search.awaited == row.is_awaited()
      if is_wanted { some(item_line(voyage, item, row)) } else { none }
    })

    Page { items: page.items, next: page.next }
  })
}
