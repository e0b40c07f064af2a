// A controller opens the books, and closes each month.
import json { Json }
import time { YearMonth }
import server/http { Created, Reply, Request, Response, SignedIn }
import server/verbs { Verbs }
import ./access
import ./books
import ./state { database, Closing, State }

pub fn add_routes(edit router: http.Router<Text>) {
  router.write("POST /books", open)
  router.read("GET /books", show)
  router.write("POST /months/:month/close", close)
}

data NewBooks is Json { first_month: YearMonth }
data BooksView is Json { first_month: YearMonth, open_month: YearMonth }

fn view(state: State) -> BooksView {
  current = books.of(state)
  BooksView { first_month: current.first_month, open_month: current.open_month }
}

fn open(caller: SignedIn<Text>, request: Request, new: NewBooks) -> Response {
  database.write(request, caller, (state, tx) => {
    access.holder(state, tx.user_id).permit(:keep_books)
    books.open(edit state, new.first_month, tx.now)
    Created(view(state)).respond()
  })
}

fn show(caller: SignedIn<Text>, request: Request) -> BooksView {
  access.read_as_office(caller, request, view)
}

data NoFields is Json {}

// The body may be empty or `{}`. It's read late, so that anyone but a controller gets 403 whatever
// they send.
fn close(
  caller: SignedIn<Text>,
  request: Request,
  month: YearMonth,
  body: http.Body,
  fields: http.Later<NoFields>,
) -> Response {
  database.write(request, caller, (state, tx) => {
    holder = access.holder(state, tx.user_id)
    holder.permit(:keep_books)
    if not body.bytes.is_empty() { _ = fields.read() }
    books.close(edit state, month, Closing { by: holder.name, at: tx.now })
    http.json_of(200, view(state))
  })
}
