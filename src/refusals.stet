// Refusals whose message quotes what a caller sent. They have the form of any other, but are built
// here because an Error's message can't hold a caller's text.
import json
import server/http

pub fn conflict(message: Str, code: Str) -> http.Response {
  http.json(409, json.object().put("error", message).put("code", code).finish())
}
