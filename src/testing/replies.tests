// Shortens the server's replies to what a test compares.
import json { Json }
import server/scenarios { Reply }
import /src/answer { LineAnswer }

// Writes each suggestion, for a store or for a line, as in "2 a + 1 b" or "backup: 2 a".
pub fn offered(reply: Reply) -> List<Text> {
  json.decode<LineAnswer>(reply.body).suggestions.map(it => {
    picks = it.suggestion.value.picks.map(pick => "{pick.packs} {pick.sku}").join(" + ")
    if it.is_backup is none { picks } else { "backup: {picks}" }
  })
}

// As in "409 not_in_stock".
pub fn refusal(reply: Reply) -> Text { "{reply.status()} {reply.text_at("error")}" }

// As in "409 not_recorded lines.whole".
pub fn blocker(reply: Reply) -> Text { "{refusal(reply)} {reply.text_at("field")}" }

data Entry is Json { id: Text }

// Returns the ids on a page, as in "a b".
pub fn ids(page: Reply) -> Text {
  json.decode<List<Entry>>(page.json_at("items")).map(it => it.id).join(" ")
}
