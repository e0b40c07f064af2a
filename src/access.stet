// Who is calling, and what they may do. Handlers don't test the caller themselves.
import codec
import error
import json { Json }
import server/auth
import server/config
import server/http
import ./facts { Event, Fact }
import ./names { Code }
import ./refusals
import ./state { database, Key, KeyTable, State }

pub type Role = ship | clerk | controller | analyst
pub Role is Json

// `manage_fleet` is registering a ship or a voyage, or changing a voyage's route.
pub type Action = manage_fleet | keep_books | see_figures

table may(role: Role, action: Action) -> Bool {
  :clerk                            | :manage_fleet => true
  :controller                       | :keep_books   => true
  :clerk or :controller or :analyst | :see_figures  => true
  _                                 | _             => false
}

// The library's role for an admin, who signs in by a token in ADMIN_TOKENS and has no Role.
pub const admin_level = 1

// This keeps a key's holder from sharing a caller's id with an admin.
const holder_prefix = "holder:"

// A caller is known by their key's hash, since the name of a revoked key may go to someone else.
pub fn caller_id_of(hash: Str) -> Text { holder_prefix + hash }

pub fn sign_in(admins: config.Tokens, request: http.SignInRequest) -> auth.SignIn<Text> {
  if auth.verify_token(request.bearer(), admins) is some(proof) {
    return auth.by_proof(proof, admin_level)
  }

  auth.by_hash(request.bearer(), hash => {
    (_, key) = database.state().keys.find(it => it.hash, codec.hex(hash)) else return :unknown
    :found(caller_id_of(key.hash), 0)
  })
}

// The holder of a key that hasn't been revoked.
pub check Holder { pub readonly name: Text, role: Role, ship: Code? }

pub fn holder(state: State, caller_id: Str) -> Holder {
  if not caller_id.starts_with(holder_prefix) { fail not_allowed() }
  (name, key) = key_of(state.keys, caller_id) else fail refusals.key_revoked()
  Holder { name, role: key.role, ship: key.ship }
}

// Returns the very key that the caller signed in with, and its name, unless it has been revoked.
fn key_of(keys: KeyTable, caller_id: Str) -> (Text, Key)? {
  claim if result is some((name, key)) {
    keys.row(name) == key and caller_id.strip_prefix(holder_prefix) == some(key.hash)
  }

  keys.find(it => it.hash, try caller_id.strip_prefix(holder_prefix))
}

pub fn is_controller(state: State, caller_id: Str) -> Bool {
  key_of(state.keys, caller_id) is some((_, key)) and key.role is :controller
}

pub fn is_clerk(state: State, caller_id: Str) -> Bool {
  key_of(state.keys, caller_id) is some((_, key)) and key.role is :clerk
}

// For `State.rules`. It doesn't call `may_post`, so that a mistake there breaks the rule.
pub fn speaks_for(state: State, caller_id: Str, fact: Fact) -> Bool {
  (_, key) = key_of(state.keys, caller_id) else return false
  if fact.event is :freight(_) | :purchase(_) | :accrual(_) | :expense(_) {
    return key.role is :clerk
  }

  key.role is :ship and key.ship == fact.ship
}

pub fn Holder.permit(self, action: Action) {
  if not may(@role, action) { fail not_allowed() }
}

// Every read of the figures goes through here. package.stet keeps the modules that report them from
// reading the store in any other way.
pub fn read_as_office<T: Copy + Owned>(
  caller: http.SignedIn<Text>,
  request: http.Request,
  reply: pure fn(State) -> T fails error.Error,
) -> T {
  database.read(request, state => {
    // A ship gets the same refusal, whatever is stored.
    claim if is_ship(state, caller.id) { fails refusal and identical(refusal, not_allowed()) }

    holder(state, caller.id).permit(:see_figures)
    reply(state)
  })
}

// A ship posts what happens aboard it, and a clerk posts what is charged, bought and spent.
pub fn Holder.may_post(self, event: Event, ship: Str) -> Bool {
  claim if result and @role is :ship { @ship == some(ship) }
  claim if result { @role is :ship | :clerk }

  match event {
    :departure(_) | :estimate(_) | :arrival(_) | :burn(_) => @role is :ship and @ship == some(ship)
    :freight(_) | :purchase(_) | :accrual(_) | :expense(_) => @role is :clerk
  }
}

pub fn Holder.permit_posting(self, event: Event, ship: Str) {
  if not @may_post(event, ship) { fail not_allowed() }
}

// A ship sees what it has posted, so that it can amend it, and never sees money.
pub fn Holder.may_see(self, fact: Fact) -> Bool {
  claim if result and @role is :ship {
    @ship == some(fact.ship)
      and fact.event is not :freight(_) | :purchase(_) | :accrual(_) | :expense(_)
  }

  may(@role, :see_figures) or @may_post(fact.event, fact.ship)
}

pub fn Holder.permit_listing(self, ship: Str) {
  if @ship != some(ship) { @permit(:see_figures) }
}

fn not_allowed() -> error.Error {
  error.forbidden("your key doesn't allow that", code: "not_allowed")
}

// The next two say what is secret from whom. They share only `key_of` with the checks above, so
// that a mistake in one of those can't change the claims too.
pub spec fn is_ship(state: State, caller_id: Str) -> Bool {
  key_of(state.keys, caller_id) is some((_, key)) and key.role is :ship
}

pub spec fn is_money(event: Event) -> Bool {
  event is :freight(_) | :purchase(_) | :accrual(_) | :expense(_)
}
