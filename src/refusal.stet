// Why a request wasn't carried out. A refused request changes nothing.
import json { Json }

pub type Code =
  | not_json
  | bad_request
  | bad_screen
  | no_such_screen
  | no_such_edition
  | no_such_sweep
  | too_many_sweeps
  | full

// The code is for the client's program, and the message is for its user.
pub data Refusal { code: Code, message: Text }

pub Refusal is Json

pub fn Refusal.new(code: Code, take message: Text) -> Refusal { Refusal { code, message } }
