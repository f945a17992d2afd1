# fieldmerge

A Stet package for an application whose parts each want different fields of the same nested records. Each part writes its own GraphQL query. The package expands their fragments, discards impossible branches and merges them into one query, renaming fields whose arguments clash. When the answer arrives, each part gets a view with exactly its own fields, under its own names and in its own order. Sending the query is up to you.

## Using it
Add it with `stet add PATH_TO_THIS_FOLDER local/fieldmerge`.

```stet
import json
import local/fieldmerge { Batch, Catalog }

fn main() {
  var catalog = Catalog(`type Query { me: User } type User { name: String, photo(size: Int): String }`)
  catalog.add_fragments(`fragment Badge on User { name photo(size: $size) }`)

  var batch = Batch()
  values = json.parse(`{"size": 32}`).tree()
  header = batch.add(catalog.request(`query ($size: Int) { me { ...Badge } }`, values: values))
  profile = batch.add(catalog.request(`{ me { photo(size: 512) title: name } }`))
  Console.print(batch.query())  // { me { name photo(size: 32) photo_2: photo(size: 512) } }

  response = `{"data": {"me": {"name": "Ann", "photo": "32.png", "photo_2": "512.png"}}}`
  answer = json.parse(response).at("data").tree()
  Console.print(header.view(answer).json())  // {"me":{"name":"Ann","photo":"32.png"}}
  Console.print(profile.view(answer).json())  // {"me":{"photo":"512.png","title":"Ann"}}
}
```

[demo/main.stet](demo/main.stet) also has defaults, a condition, lists, and branches for different kinds of record.

| Call | What it does | Fails with |
|-|-|-|
| `Catalog(schema)` | Reads a schema in GraphQL's schema language. | `SchemaError` |
| `catalog.add_fragments(text)` | Adds fragments that any later request can include. | `RequestError` |
| `catalog.request(text, values: tree)` | Checks and expands one query, which may have fragments of its own. `values` is a JSON object for its variables, and can be left out. The `Request` can go in many batches. | `RequestError` |
| `batch.add(request)` | Merges it in, and returns that requester's `Reader`. | |
| `batch.query()` | Returns the merged query. | |
| `reader.view(answer, max_bytes: limit)` | Cuts the requester's view out of the response's `data`. `max_bytes` limits its length, and can be left out. | `AnswerError` |

Each failure prints as a sentence, such as `a fragment includes itself: A -> B -> A`, and can be matched, as in `:cycle(chain)`.

## Arguments
A request or a shared fragment with a bad argument is refused when it's given, so it can't spoil a batch. Each field is judged by its declaration in the type that it's written on.

- Each argument has to be declared, even if it's a variable that has no value. `__typename` has none.
- One that's non-null and has no default has to be given.
- Its value has to fit its type, at every depth:

| Type | What it takes |
|-|-|
| Any but a non-null one | `null`. A default makes no difference. |
| `Int` | A whole number from -2147483648 to 2147483647, with no point or exponent. |
| `Float` | Any number. |
| `String`, `Boolean` | A string, and `true` or `false`. |
| `ID` | A string, or a whole number of any size. |
| An enum | One of its values, without quotes. |
| A list | Items that fit, or a single item without brackets, at any of its levels. |
| An input type | An object, whose members follow the same three rules as arguments. |
| A custom scalar, a record or a type that isn't declared | Any value, apart from the rule for `null`. |

Values and members that an `extend` adds count. Checking changes no value and fills in no default.

| Refusal | How it prints |
|-|-|
| `:unknown_argument(type_name, field, path)` | `` `User.photo` has no argument `sise` `` |
| `:missing_argument(type_name, field, path)` | `` `User.posts` is missing the argument `where.any[1].tag` `` |
| `:unfitting_argument(type_name, field, path, expected)` | `` the argument `where.limit` of `User.posts` doesn't fit `Int!` `` |

The path starts with the argument, and counts items from 0. Of several mistakes, any one may be reported.

These are still left to the server, where a bad one can fail the whole batch:
- The values of custom scalars, such as a date's format, and of types that the schema doesn't declare or declares as records.
- Whatever the schema's directives ask for, such as `@oneOf` or a limit on length. They're ignored.
- Whether the server can hold a `Float` such as `1e999`, and what a value means, such as whether an id exists.
- Whether the schema's own arguments are valid, including their defaults. A field that's written on an interface may be sent on a subtype, which GraphQL requires to declare the same arguments with the same types.

## Defaults
An argument whose value equals its default in the schema counts as left out. The merged query doesn't have it, and its field merges or clashes by the arguments that remain. So with `posts(first: Int! = 10)`, `posts` and `posts(first: 10)` are one fetch, and one request may use one name for both. This goes for branches, fragments and variables' values too.

**This relies on the Catalog's schema being the server's current one.** If the server's default has changed to 20, a part that asks for `first: 10` gets 20 posts, and nothing can tell.

- The order of members, spacing and string escapes don't matter. Numbers are compared as written, so `1` isn't the default `1.0`.
- `null` equals only a default of `null`. An argument with no default is always sent.
- Only whole arguments are compared. An object that's sent keeps all its members, even those that equal their own defaults.
- Such an argument is still checked, and still counts against `max_size`.
- A server uses the default of each record's own kind. So on an interface, an argument is left out only if the interface and every kind that's asked give it that default. A field in a branch goes by the type that the merged query asks it of.

Where a field's types disagree about a default, what comes first is that parts with the very same arguments share one fetch. Say that `size` is 64 by default for a `Pet` and a `Dog`, and 128 for a `Cat`.

- `pet { ... on Dog { photo(size: 64) } }` keeps its argument, since another part may ask for `pet { photo(size: 64) }`. So parts that spell the argument differently may fetch twice there. `dog { photo(size: 64) }` still loses it, since no part could ask a cat at that place.
- One request may use one name for both forms, if every kind that's asked for both has that default. That name may go with either form, and is sent in a branch for each kind if neither suits them all. What that adds counts against `max_size`. But `pet { photo photo(size: 64) }` is a clash, since a cat's two photos differ.

## Variables
A query may declare variables, each with a type and perhaps a default. A variable can stand for an argument, a list's item or an object's member, in the query and in its own or shared fragments. Values belong to one request. The package puts them in, so the merged query has no variables, and fields merge or clash by the arguments that result.

- A value has to fit its variable's type, by the rules for arguments, except that JSON gives an enum's value as a string, at any depth. That's sent without quotes. Other strings stay strings, and numbers stay as written.
- A variable with no value takes its default. A given `null` is a value.
- With neither, a non-null variable is refused. Any other leaves its argument or member out, though that still has to be declared, and is `null` as a list's item.
- The arguments that result have to fit, and get the refusals above if they don't. A variable's type isn't otherwise compared with the place where it's used.
- A default has to fit, and can't hold a variable. An unused variable is allowed, though still checked. Values for undeclared names are ignored.
- A shared fragment is checked when it's added, with each variable taken to be given and to fit. The rest is checked for each request whose text includes it, directly or not.

| Refusal | How it prints |
|-|-|
| `:undeclared_variable(name)` | `` the variable `$size` isn't declared `` |
| `:duplicate_variable(name)` | `` the variable `$size` is declared twice `` |
| `:missing_value(name)` | `` the value of `$f` is missing `` |
| `:bad_value(name, path, problem)` | `` `$f` has a bad value: `$f.any[0].order` doesn't fit `Order` `` |
| `:bad_default(name, path, problem)` | `` `$f` has a bad default: `$f.tag` is missing `` |
| `:values_not_an_object` | `the variables' values aren't a JSON object` |

The name has no `$`, and the path starts with it. The problem is a `ValueProblem`: `:unfitting(expected)`, `:unknown_member`, `:missing_member`, `:bad_key` or, in a default, `:is_variable`.

## Conditions
A field, a spread or an inline fragment may have `@include(if: …)`, `@skip(if: …)` or both, once each. `if` is a required `Boolean!`, and may be a variable. If either says so, the item is dropped with all that's in it, as if it had been deleted. The merged query has no directives.

- A record whose fields are all dropped has the view `{}`, or `null` if the answer has that. A query whose fields are all dropped has the view `{}`.
- Mistakes and cycles are refused in dropped items too, including mistakes with variables.

## Limits
- Schemas and requests are GraphQL text, and values and answers are JSON. Mutations, subscriptions, `__schema` and `__type` are refused in requests. So are other directives, and `@include` and `@skip` anywhere else. Pass outside text as a variable's value, as the demo does.
- Each key of an object in a value has to be a GraphQL name, even in a custom scalar, since it's written into the query. That's ASCII letters, digits and `_`, with no digit first. So `{"content-type": 1}` is refused as a `:bad_value`.
- Read the response's `errors` yourself: one requester's failed field can make a shared record null for everyone, and the package never asks again.
- One request can't use one name for two different fields of a record, since its view has room for only one. It's refused as a `:clash`.
- Give a Reader only the answer to its own batch's query. Another batch may use the same key for other arguments, and the Reader can't tell.
- The members of an object in an argument are sent sorted by name. If your server gives their order a meaning, as some do for sorting, pass a list of objects.
- Braces can nest 1,000 levels deep, counting the fragments that they include, and so can a value, in which `[[1]]` is three levels. Within one query or fragment, a value and the braces around it can together nest 1,200 levels deep. A variable's value counts as if it were written at each use. Anything deeper is refused as `:too_deep`. That protects the stack, and under node the deepest request takes about 80% of it.
- A view takes stack for each level of the answer. `json.parse` allows 100, and under node you can raise that to 1,000.
- A few lines of fragments can expand to billions of fields, at about 2 KB each, and 1 KB of fragments over seven overlapping interfaces can make a query of 1.4 MB for one field. `max_size` has no default, so if the text isn't trusted, set a limit, as in `catalog.request(text, max_size: 10_000)`. The text is read whole before it's expanded, which can take up to about 100 bytes of memory for each of its bytes, so limit its length yourself, and that of the values. Each time that it's expanded:
  - A field, branch or fragment counts 1. What's dropped counts nothing.
  - A field or fragment counts 1 more for each 100 bytes of its names and arguments, and for each 10 nested branches that it takes to pick out its records. A variable's value counts as if it were written at each use, and is only copied once it's been counted.
  - Such a branch counts 1 more for each 10 kinds of record that it leaves, and each of its fields counts 1 more for each 100.
- Time can grow with the square of that size, mainly when one name stands for different fields in many branches, since comparing those doesn't count against `max_size`. So keep `max_size` near 10,000 for text that isn't trusted. At that limit, no request that was tried took over 2.5 s in a native build, or over 7 s under node, on schemas of up to 20,000 kinds with 20 fields each. Time also grows with the schema, so a larger one can take longer. At 100,000, a request could take 100 times as long.
- `max_size` doesn't keep a view small. Aliases repeat an answer's values, and the server never sees them, so a request of 1.5 KB can turn an answer of 1 MB into a view of 2.5 GB. `max_bytes` has no default either, so if the text isn't trusted, set that too, as in `reader.view(answer, max_bytes: 10_000_000)`. A view whose compact JSON would be longer is refused with an `AnswerError` whose `problem` is `:too_large`, and whose path says where cutting stopped. An answer that also lacks something may get either refusal. A view, refused or not, can take about 40 bytes of memory for each byte up to the limit, if its values are tiny. Each of its records takes time for each route by which the request reaches it, so 120,000 records that were reached by 1,000 routes took 1.3 s.

## What's proved, and what's tested
A request is parsed, checked, filled in with its values, expanded into a tree of fields, and merged. Merging tells its Reader which key of the answer to read for each field. Some of these steps are proved, each on its own, for calls that return. No proof runs all the way from the text to the view, so that you get exactly what you asked for is partly proved and partly tested.

These are proved:
- **Views.** At every depth, a view has just the fields that its Reader was told to read for that kind of record, in the order that it was told. Each has the answer's value, and lists keep their items and order.
- **A view's length.** A view is never longer than `max_bytes`, and is never refused as too large without it. That it's refused only when it's longer, and that the bytes are counted as `json()` writes them, are only tested.
- **Gaps in an answer.** Unless its view is refused as too large, an answer is refused exactly when it lacks one of those values, lacks a known kind where the view depends on it, or has something else where a record or a list belongs. A null will do for any record or list but `data` itself.
- **Merging.** Two fields at one place share a key exactly when they have the same name, the same arguments and the same shape. That is, they're leaves of one type, or records in the same lists and non-nulls. A key never changes. For each expanded field, the Reader is told the right key, and just the kinds that the field was asked of.
- **Branches.** A branch is given exactly the kinds of record that fit both it and what surrounds it. It's discarded only if there are none. A branch on a supertype of what surrounds it skips that step, and that it rules out no kind is only tested.
- **Cycles.** A text whose fragments include each other in a circle is never accepted, and any chain that's reported is a real one. That no cycle can be built up over several calls is only tested.
- **Arguments.** A request or a shared fragment is never accepted if one of its fields breaks the rules under [Arguments](#arguments), even in an unused fragment, an impossible branch or a dropped item. If none does, it never gets one of those three refusals. A request is judged with its variables' values in, and so are the shared fragments that it includes. Finding those fragments is only tested.
- **Defaults.** An argument is left out only if it equals the default of every kind that it's asked of, and of the type that it's sent on. That's proved for the step that chooses among a field's arguments, which leaves out every such argument. Which fields reach that step is only tested. So is the later step, where types disagree about a default, that puts arguments back or adds a namesake's, and splits a field by kind.
- **Variables.** Each accepted variable stands for its given value, or else its default, and both fit its type. It has no value only if it has neither and may be null. A given value has just the JSON's items, members, text and numbers. Its keys, and any strings that lose their quotes, are GraphQL names. Which strings lose them is only tested.
- **Size.** An accepted request's expanded fields, counted as under [Limits](#limits), come to no more than `max_size`. Counting branches, fragments and left-out defaults is only tested.
- **The catalog.** Fragments that are refused leave it as it was.

The proofs rely on these jobs, which are only tested:
- **Reading.** Parsing any text, and looking up the schema's types, kinds, arguments and defaults.
- **Expanding.** That every field you wrote comes out, in your order, at the right place, with the right type and kinds. This includes conditions, and putting variables' values in.
- **Clashes.** Refusing a request just when it uses one name for two different values of a record. NOTES.md has the one exception.
- **Sharing.** That parts which write the same arguments leave out the same defaults.
- **Comparing arguments.** They're compared as text, so they're first written in one standard way, and split up and joined again for defaults.
- **Writing.** Nesting each Reader's fields, and writing the merged query with its branches and values.
- **Accepting and refusing.** That good requests, values and fragments are accepted, and that the fragments are then added. Any refusal that isn't listed above, such as for an undeclared variable or for nesting too deeply. Which refusal is given, and what it names, apart from a cycle's chain.

Memory was only measured by hand. Under `max_size: 10_000`, the worst request that was tried took under 40 MB, with up to 20,000 kinds in the schema. One that uses a value of 500 KB 100,000 times took 16 MB. The length of the schema's own names isn't counted.

Besides examples, the tests have:
- 2,000 random batches, half of them on random schemas, that go to a plain model of a GraphQL server. Each view has to equal, byte for byte, the answer that its requester would have got alone, and be refused under a limit of one byte less. The merged query has to pass GraphQL's rules for fields, branches and required arguments, fetch no value that nobody asked for, and spell out no default that all of a field's types agree on. The model fills in each kind's own defaults. Each Request also goes in a second batch, in another order.
- 1,000 more with variables and conditions, whose requests share fragments and variables' names. The model writes each one's values in and deletes what's dropped.
- 3,500 more, in which the model is told to get one value wrong. Just those who need that value have to be refused, with its path.
- 20,000 random sets of arguments for random declarations, with lists, extensions and input types that refer to themselves. A plain model lists their mistakes. A refusal has to name one of those, and if there are none, the same values have to be sent, apart from defaults.
- 20,000 more with random variables, defaults and JSON values, in used, unused, dropped and shared parts.
- Over 5,000 small lists and objects as arguments, and random deeper ones, in random spellings.
- Every pair of mentions of one field on an interface and its two kinds, with each of those giving one of two defaults, giving none or requiring the argument.
- 3,000 random batches for two fields whose types disagree about defaults. In these and the other random batches, a clash has to name a path at which some record has two values or shapes, unless the schema has an interface that nothing implements. Where all the parts write the same arguments, no value may be fetched twice in one shape.
- Every way that three fragments can include each other.
- Requests that reach one field by tens of thousands of routes, or use a large value 100,000 times, which have to finish in time.
- Over 1,400 deep requests and views, which have to give the same results natively and under node, with stack to spare.
- Over 100 hostile requests, on schemas of up to 20,000 kinds, each of which has to take under 2.5 s.

It hasn't been tried against a real server.
