// Refusals whose message names what the caller sent, such as a train. The message goes to the
// caller and stays out of the log.
import error
import json
import server/http

// The request is well formed, but what it says can't be so.
pub fn invalid(message: Str) -> error.Error { explained(error.new(422, code: "invalid"), message) }

// The request contradicts what's already saved.
pub fn conflict(message: Str) -> error.Error {
  explained(error.conflict(code: "conflict"), message)
}

fn explained(take failure: error.Error, message: Str) -> error.Error {
  error.with_sentence(failure, `{message}`, [("message", message)])
}

pub fn message_of(failure: error.Error) -> Text? {
  (_, values) = try failure.sentence()
  (try values.first()).1
}

// Makes the response for every failure, in the shape of the library's own.
pub fn respond(request: http.Request, failure: error.Error) -> http.Response {
  message = message_of(failure) else return http.coded_errors(request, failure)
  body = json.object().put("error", failure.client_code()).put("message", message).finish()
  http.json(failure.status, body)
}
