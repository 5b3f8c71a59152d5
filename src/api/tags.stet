// ETags, by which a client makes sure that its save doesn't undo a change that it hasn't seen. A
// tag is a hash of the reply, so nothing is stored for it.
import codec
import error
import json { Json }
import sha256
import server/http { Request, Response, Version }

pub fn reply<T: Json>(value: T) -> Response {
  body = json.encode(value)
  tag = version_of(body).etag()
  http.json(200, body).header("etag", tag)
}

// Refuses a save whose `If-Match` lacks the tag of `current`, which is what a GET would now show.
// Call it inside the save's own change, so that no other can come between them.
pub fn check<T: Json>(request: Request, current: T?) {
  if request.header("if-match") is none { return }

  version = current.map(value => version_of(json.encode(value)))
  if request.check_preconditions(version) is :precondition_failed {
    fail error.new(412, "it has changed since it was read", code: "precondition_failed")
  }
}

fn version_of(body: Str) -> Version { Version { tag: codec.hex(sha256.sha256(body)) } }
