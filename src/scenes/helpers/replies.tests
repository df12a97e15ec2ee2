// Reads the server's replies.
import json
import server/scenarios { Reply }
import /src/origins

pub fn is_conflict(reply: Reply, code: Str) -> Bool {
  reply.status() == 409 and reply.text_at("code") == code
}

// It's "done", or a 409's code, or else the status.
pub fn outcome_of(reply: Reply) -> Text {
  match reply.status() {
    200..=204 => "done"
    409 => reply.text_at("code")
    else => "{reply.status()}"
  }
}

// A 409's code and message, or else the status.
pub fn refusal_in(reply: Reply) -> Text {
  if reply.status() != 409 { return "{reply.status()}" }
  "{reply.text_at("code")}: {reply.text_at("error")}"
}

pub fn remapping_in(reply: Reply) -> List<origins.Remapping> {
  json.decode<origins.Origin>(reply.json_at("origin")).slots
}

// Each line is like "7→2 link" or "output 3→1 match", or with its namesakes, "8→3 new [2,5]".
fn lines_in(slots: json.Node) -> List<Text> {
  slots.items().map(line => {
    (kind, reused_by) = (line.at("kind").text(), line.at("reused_by").opt_text())
    expect line.at("is_new").bool() == (reused_by is none)
    var text = "{line.at("from").int()}→{line.at("to").int()} {reused_by else "new"}"
    if line.get("namesakes") is some(namesakes) { text += " {namesakes.json()}" }
    if kind == "position" { text } else { "{kind} {text}" }
  })
}

// For a copy's reply or its review.
pub fn origin_of(reply: Reply) -> List<Text> {
  lines_in(json.parse(reply.json_at("origin.slots")).root())
}

pub fn shown_by(preview: Reply) -> List<Text> {
  expect preview.status() == 200
  lines_in(json.parse(preview.json_at("slots")).root())
}
