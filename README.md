# fieldmerge

This Stet package lets several parts of an application share one GraphQL query. Each part writes its own request for the fields that it wants. The package checks the requests against the server's schema and merges them into one query, renaming fields whose arguments clash. When the answer arrives, each part gets a *view*, which has exactly its own fields, under its own names and in its own order. Sending the query is up to you.

## Merging two requests
Add the package to your project with `stet add PATH_TO_THIS_FOLDER local/fieldmerge`. Then save this as src/main.stet, and run it with `stet run src/main.stet`.

```stet
import json
import local/fieldmerge { Batch, Catalog }

fn main() {
  var catalog = Catalog(`type Query { me: User } type User { name: String, photo(size: Int): String }`)
  catalog.add_fragments(`fragment Badge on User { name photo(size: $size) }`)

  var batch = Batch()
  values = json.parse(`{"size": 32}`).tree()
  header = batch.add(catalog.request(`query ($size: Int) { me { ...Badge } }`, values: values))
  profile = batch.add(catalog.request(`{ me { photo(size: 512) title: name } }`))
  Console.print(batch.query())

  // A real program would get this by posting the query to its server.
  response = `{"data": {"me": {"name": "Ann", "photo": "32.png", "photo_2": "512.png"}}}`
  answer = json.parse(response).at("data").tree()
  Console.print(header.view(answer).json())
  Console.print(profile.view(answer).json())
}
```

It prints the merged query, and then the two views.

```text
{ me { name photo(size: 32) photo_2: photo(size: 512) } }
{"me":{"name":"Ann","photo":"32.png"}}
{"me":{"photo":"512.png","title":"Ann"}}
```

| Call | What it does | Fails with |
|-|-|-|
| `Catalog(schema)` | Reads a schema in GraphQL's schema language. | `SchemaError` |
| `catalog.add_fragments(text)` | Adds fragments that any later request can include. | `RequestError` |
| `catalog.request(text, values: tree)` | Checks one query, with an optional JSON object for its variables. The `Request` can go in many batches. | `RequestError` |
| `batch.add(request)` | Merges the request in, and returns its `Reader`. | |
| `batch.query()` | Returns the merged query. | |
| `reader.view(answer)` | Cuts the request's view out of the response's `data`. | `AnswerError` |

Each failure prints as a sentence, such as `a fragment includes itself: A -> B -> A`, and can be matched, as in `:cycle(chain)`. [src/refusals.stet](src/refusals.stet) lists the reasons for which a request is refused.

## What a request can contain
This page calls an object in an answer a *record*, and its object type its *kind*. A *branch*, such as `... on Dog { walks }`, applies only to some kinds. A request can have aliases, branches and fragments of its own, and the following too. [demo/main.stet](demo/main.stet) is a longer example, and [NOTES.md](NOTES.md) has the exact rules.

- **Arguments** have to be declared, fit their types and be given if they're required. A request with a bad one is refused before it can spoil a batch.
- **Variables** belong to one request. The package writes their values in, so the merged query has none. Pass outside text as a variable's value, and never paste it into a request.
- **`@include` and `@skip`** drop a field or a fragment as if it had been deleted.
- **An argument that equals its default** in the schema is left out. So with `posts(first: Int = 10)`, `posts` and `posts(first: 10)` are fetched once. If an interface and its kinds have different defaults, the argument may still be sent.

## Warnings
- **The Catalog's schema has to be the server's current one.** If the server's default has changed to 20, a part that asks for `first: 10` gets 20 posts, and nothing can tell. A branch may also be applied to a new kind that it doesn't name.
- **Read the response's `errors` yourself.** One part's failed field can make a shared record null for everyone, and the package never asks again.
- **Give a Reader only the answer to its own batch's query.** Another batch may use the same key for other arguments, and the Reader can't tell.
- **An object's members are sent sorted by name.** If your server gives their order a meaning, as some do for sorting, pass a list of objects.
- **Some mistakes are left to the server, where one can fail the whole batch.** The package doesn't check:
  - the values of custom scalars, such as a date's format, or of argument types that the schema doesn't declare or declares as records;
  - what the schema's directives ask for, such as `@oneOf` or a limit on length;
  - whether the server can hold a `Float` such as `1e999`, or what a value means, such as whether an id exists;
  - whether the schema's own arguments and defaults are valid. A field that's written on an interface may be sent on a subtype, which has to declare the same arguments with the same types.

## Limits
- Requests can't have mutations, subscriptions, `__schema`, `__type` or other directives. `@include` and `@skip` can go only on a field, a spread or an inline fragment.
- One request can't use one name for two different fields of a record, since its view has room for only one. That's refused as a `:clash`.
- Each key of an object in a value has to be a GraphQL name, even in a custom scalar. A name has ASCII letters, digits and `_`, with no digit first, so `{"content-type": 1}` is refused as a `:bad_value`.
- Braces can nest 1,000 levels deep, counting the fragments that they include. So can a value, in which `[[1]]` is three levels. Within one query or fragment, a value and the braces around it can together nest 1,200 levels deep, and a variable's value counts at each use. Anything deeper is refused as `:too_deep`. Under node, the deepest request takes about 80% of the stack.
- A view takes stack for each level of the answer. `json.parse` allows 100 levels, and under node you can raise that to 1,000.

## If requests aren't trusted
Set these three limits, since none of them has a default.

1. Pass `max_size`, and keep it near 10,000, as in `catalog.request(text, max_size: 10_000)`. A larger request is refused as `:too_large`.
2. Pass `max_bytes`, as in `reader.view(answer, max_bytes: 10_000_000)`. A view whose compact JSON would be longer gets an `AnswerError` whose `problem` is `:too_large`.
3. Limit the length of the text and of the values yourself. The text is read whole, which can take about 100 bytes of memory for each of its bytes.

**`max_size` limits a request's memory.** A few lines of fragments can expand to billions of fields, at about 2 KB each. With seven overlapping interfaces, 1 KB of fragments can make a query of 1.4 MB for one field. So each field, branch or fragment counts 1 each time that it's expanded, unless it's dropped, and large ones count more:
- A field or fragment counts 1 more for each 100 bytes of its names and arguments, including defaults that are left out. A variable's value counts at each use. The length of the schema's own names isn't counted.
- A field or fragment counts 1 more for each 10 nested branches that it takes to pick out its records.
- Such a branch counts 1 more for each 10 kinds that it leaves, and each of its fields counts 1 more for each 100.

Under `max_size: 10_000`, the worst request that was tried took under 40 MB, with up to 20,000 kinds in the schema. One that uses a value of 500 KB 100,000 times took 16 MB. Memory was only measured by hand.

**Time can grow with the square of `max_size`,** mainly when one name stands for different fields in many branches. At 10,000, no request that was tried took over 2.5 s in a native build, or over 7 s under node. At 100,000, one could take 100 times as long. These figures are for schemas of up to 20,000 kinds with 20 fields each, and a larger schema can take longer.

**`max_bytes` limits a view, which `max_size` doesn't.** Aliases repeat an answer's values, and the server never sees them, so a request of 1.5 KB can turn an answer of 1 MB into a view of 2.5 GB. If its values are tiny, a view can take about 40 bytes of memory for each byte up to the limit, even if it's then refused. A record also takes time for each combination of branches that leads to it, so 120,000 records with 1,000 combinations each took 1.3 s.

## What's proved, and what's only tested
A request is parsed, checked, filled in with its values, expanded into a tree of fields and merged. Merging tells its Reader which key of the answer to read for each field. Some of these steps are proved, each on its own, for calls that return. No proof runs all the way from the text to the view.

These are proved:
- **Views.** At every depth, a view has just the fields that its Reader was told to read for that kind of record, in that order, with the answer's values. Lists keep their items and order.
- **Gaps in an answer.** Unless its view is too large, an answer is refused exactly when it lacks one of those values, lacks a known kind where the view depends on it, or has something else where a record or a list belongs. A null will do for any record or list but `data` itself.
- **Merging.** Two fields at one place share a key exactly when they have the same name and arguments, and are either plain values of one type or records in the same lists and non-nulls. A key never changes. The Reader is told the right key for each field, and just the kinds that it was asked of.
- **Branches.** A branch gets exactly the kinds that fit both it and what surrounds it, and is discarded only if there are none. A branch on a supertype of what surrounds it skips that step, and is only tested.
- **Cycles.** A text whose fragments include each other in a circle is never accepted, and a chain that's reported is a real one. That no cycle can be built up over several calls is only tested.
- **Arguments.** A request or a shared fragment is never accepted if one of its arguments, with the variables' values in, breaks [the rules for arguments](NOTES.md#arguments), even in an unused or dropped part. Otherwise it's never refused for an unknown, missing or unfitting argument. Finding the shared fragments that a request includes is only tested.
- **Defaults.** The step that first removes defaults removes an argument exactly when it's the default of every kind that's asked, and of the type that the field is sent on. Which fields reach that step is only tested. So are the later steps, which can put defaults in again where types disagree about them.
- **Variables.** Each accepted variable stands for its given value, or else its default, and both fit its type. It has no value only if it has neither and may be null. A given value has just what the JSON has, and its keys and any strings that lose their quotes are GraphQL names. Which strings lose them is only tested.
- **The two limits.** An accepted request's fields count no more than `max_size`. A view is never longer than `max_bytes`, and is never too large without it. Counting branches, fragments and left-out defaults is only tested. So is that a view is refused only when it's longer, as `json()` writes it.
- **The catalog.** Fragments that are refused leave it as it was.

The proofs rely on these jobs, which are only tested:
- Parsing any text, and looking things up in the schema.
- Expanding a request, so that every field comes out in order, at the right place and for the right kinds, with its values and conditions applied.
- Refusing a request just when one name stands for two values of a record. NOTES.md has the one exception.
- Leaving out the same defaults for parts that write the same arguments.
- Writing arguments in one standard way, and taking them apart again, so that they can be compared.
- Nesting each Reader's fields, and writing the merged query.
- Accepting good requests and fragments, giving any refusal that isn't listed above, and choosing which refusal to give and what it names.

The tests send thousands of random batches to a plain model of a GraphQL server. Each view has to equal the answer that its request would have got alone, and the merged query has to be valid and fetch nothing extra. Other tests damage answers, compare random arguments and variables with a model, time hostile requests, and compare the deepest requests natively and under node. `stet prove` checks the proofs, and `stet test --scripts` runs the tests.

The package hasn't been tried against a real server.
