// Helpers that read the server's replies, and write what they find as text to compare.
import json
import server/scenarios { Reply }

// That field of each item in one of the reply's lists.
pub fn column(reply: Reply, list: Str, field: Str) -> List<Text> {
  json.parse(reply.body).at(list).items().map(item => item.at(field).text())
}

// As in "03T19:00-05:00 to 03T22:00-05:00".
fn period(from: json.Node, until: json.Node) -> Text {
  [from.text(), until.text()].map(stamp => "{stamp[8..16]}{stamp[19..]}").join(" to ")
}

// The hours at that path, which have to be one period.
pub fn hours(reply: Reply, path: Str = "hours") -> Text {
  expect reply.int_at("{path}.size") == 1
  only = json.parse(reply.json_at("{path}.0"))
  period(only.at("from"), only.at("until"))
}

// The period from an offer's release to its expiration.
pub fn window(offer: json.Node) -> Text { period(offer.at("releases"), offer.at("expires")) }

// As in "scheduled 03T19:00-05:00 to 03T22:00-05:00". A series shows each offer's port or date too,
// as in "2027-03-02 withdrawn by_manager".
pub fn summary(offer: json.Node) -> Text {
  var words = ["port", "date", "status", "reason"].filter_map(name => offer.at(name).opt_text())
  has_times = ["releases", "expires"].any(name => offer.at(name).opt_text() is not none)
  if has_times { words.push(window(offer)) }
  words.join(" ")
}
