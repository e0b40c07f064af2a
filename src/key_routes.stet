// An admin issues a key to each person.
import codec
import error
import json { Json }
import server/auth
import server/http { Created, Reply, Request, Response, Staff }
import server/verbs { Verbs }
import ./access { Role }
import ./names { Code }
import ./state { database, Key }

pub fn add_routes(edit router: http.Router<Text>) { router.write("POST /keys", issue) }

data Holder is Json { name: Code, role: Role }

fn issue(admin: Staff<Text>, request: Request, holder: Holder) -> Response {
  token = auth.new_token()
  response = database.write(request, admin, (state, _) => {
    if state.keys.has(holder.name) { fail error.conflict("that name has a key", code: "taken") }
    state.keys.insert(holder.name, Key { role: holder.role, hash: codec.hex(token.hash) })
    Created(holder).respond()
  })

  response.with_token("key", token)
}
