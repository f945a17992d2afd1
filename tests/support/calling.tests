// Calls the package as a requester would. Values and answers are JSON text.
import fieldmerge { Batch, Catalog, Request, RequestError }
import json

fn request(catalog: Catalog, text: Str, values: Str) -> Request {
  catalog.request(text, values: json.parse(values).tree())
}

// Returns the query for a request that's alone in its batch.
pub fn sent(catalog: Catalog, text: Str, values: Str = `{}`) -> Text {
  var batch = Batch()
  _ = batch.add(request(catalog, text, values))
  batch.query()
}

// Returns a request's refusal as it prints, or else its query.
pub fn refusal(catalog: Catalog, text: Str, values: Str = `{}`) -> Text {
  sent(catalog, text, values) catch RequestError(error) { "{error}" }
}

// Returns the view of a request that's alone in its batch.
pub fn view(catalog: Catalog, text: Str, answer: Str, values: Str = `{}`) -> Text {
  var batch = Batch()
  batch.add(request(catalog, text, values)).view(json.parse(answer).tree()).json()
}

// Returns the merged query, and then each part's view of the answer.
pub fn exchange(catalog: Catalog, texts: [Str], answer: Str) -> List<Text> {
  var batch = Batch()
  readers = texts.map(text => batch.add(catalog.request(text)))
  tree = json.parse(answer).tree()
  [batch.query()] + readers.map(reader => reader.view(tree).json())
}
