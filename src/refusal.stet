// The ways in which a call is refused, and the body that every error gets.
import error
import json
import server/http { Request, Response }

// A case's name is the word that the caller is sent.
pub table Refusal    | status: u16 {
  unauthorized       | 401
  not_found          | 404
  method_not_allowed | 405
  forbidden          | 403
  too_large          | 413
  bad_json           | 400
  missing_field      | 400
  invalid_field      | 400
  not_eligible       | 422
  out_of_date        | 409
  duplicate_claim    | 409
  dwelling_cap       | 409
  wrong_state        | 409
  ref_conflict       | 409
  total_mismatch     | 409
  already_sent       | 409
  limit_reached      | 409
}

pub fn Refusal.error(self) -> error.Error { error.new(@status, code: "{self}") }

pub fn Refusal.response(self) -> Response { error_response(@status, @name) }

// Makes the response to any failure. One that SPEC.md has no word for, such as a full disk, keeps
// the server library's status.
pub fn respond(request: Request, failure: error.Error) -> Response {
  match http.refusal_of(failure) {
    some(:not_signed_in) => Refusal.unauthorized.response()
    some(:too_large) => Refusal.too_large.response()
    else => error_response(failure.status, http.error_code(request, failure))
  }
}

fn error_response(status: u16, word: Str) -> Response {
  http.json(status, json.object().put("error", word).finish())
}
