// The errors that several modules give.
import error { Error }

pub fn key_revoked() -> Error { error.new(401, code: "key_revoked") }

pub fn name_taken() -> Error { error.conflict("that name is in use", code: "taken") }

pub fn unknown_ship() -> Error {
  error.new(422, "no ship is registered by that name", code: "unknown_ship")
}
