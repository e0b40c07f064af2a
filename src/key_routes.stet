// An admin issues a key to each person and each ship, and revokes it.
import codec
import error
import json { Json }
import server/auth
import server/http { Created, Reply, Request, Response, Staff }
import server/verbs { Verbs }
import ./access { Role }
import ./names { Code }
import ./paging { Page, Wanted }
import ./refusals
import ./state { database, Key }

pub fn add_routes(edit router: http.Router<Text>) {
  router.write("POST /keys", issue)
  router.read("GET /keys", list)
  router.write("DELETE /keys/:name", revoke)
}

data NamedKey is Json { name: Code, role: Role, ship: Code? }

fn issue(admin: Staff<Text>, request: Request, new: NamedKey) -> Response {
  has_ship = new.ship is not none
  error.check(
    has_ship == (new.role is :ship),
    "a ship's key needs `ship`, and no other may have it",
  )
  token = auth.new_token()
  response = database.write(request, admin, (state, _) => {
    if state.keys.has(new.name) { fail refusals.name_taken() }
    if new.ship is some(ship) and not state.ships.has(ship) { fail refusals.unknown_ship() }
    key = Key { role: new.role, ship: new.ship, hash: codec.hex(token.hash) }
    state.keys.insert(new.name, key)
    Created(new).respond()
  })

  response.with_token("key", token)
}

fn list(_: Staff<Text>, request: Request, wanted: Wanted) -> Page<NamedKey> {
  database.read(request, state => {
    page = state.keys.all().page(wanted.cursor, wanted.limit, (name, key) => {
      NamedKey { name, role: key.role, ship: key.ship }
    })

    Page { items: page.items, next: page.next }
  })
}

fn revoke(admin: Staff<Text>, request: Request, name: Code) -> Response {
  database.write(request, admin, (state, _) => {
    _ = error.found(state.keys.get(name))
    state.keys.remove(name)
    http.empty(204)
  })
}
