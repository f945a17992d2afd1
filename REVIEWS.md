# Reviews

## 2027-01-08, at a3aa21c
Two small bugs, both in requests whose types disagree about a default. Neither gives a wrong view.

### What was tried
All of it went through a separate program that imports the package.
- 45,000 random batches on random schemas, with unions, interfaces that implement others, narrowed field types, shared fragments and defaults that disagree. They were checked against a newly written model of a server. Every merged query was valid and fetched nothing extra, every view was right, and no request that GraphQL accepts was refused.
- Odd strings, escapes and numbers, text that looks like another argument, keywords as names, variables for enums and custom scalars, and dropped items. Also a value 998 levels deep in a request as deep. Nothing was wrong, and nothing panicked.
- 80,000 requesters, aliases, variables or shared fragments, and an answer of 800,000 records. Each took about a second or less.

### Bugs
**1. Two parts of a request are each accepted, but together they're refused as a clash.**

```graphql
type Query { pet: Pet, pets: [Pet] }
interface Pet { name: String, photo(size: Int = 32): String }
type Cat implements Pet { name: String, photo(size: Int = 32): String }
type Dog implements Pet { name: String, photo(size: Int = 64): String }
```

```graphql
{
  pet { photo(size: 64) ... on Dog { photo(size: 64) } }
  pets { ... on Dog { photo photo(size: 64) } ... on Cat { photo(size: 64) } }
}
```

- Right answer: it's accepted. Either line is accepted alone, and they share no name. README.md lets one request use one name for both forms, and NOTES.md says that a request is never refused because a default can be left out of only some of the fields that share a name.
- What it did: `` `pets.photo` names both `photo` and `photo(size: 64)`, so one needs another alias ``.

**2. A request with a real clash is refused for another one, which isn't a clash.**

```graphql
type Query { feed: [Item], me: User }
union Item = User | Post
type User { name: String, photo(size: Int = 64): String }
type Post { photo(size: Int = 512): String }
```

```graphql
{
  feed { ... on User { photo photo(size: 64) } ... on Post { photo(size: 64) } }
  me { x: name x: photo }
}
```

- Right answer: a clash at `me.x`, between `name` and `photo`. The `feed` line is accepted alone. NOTES.md says that a clash is reported with the arguments that remain, and a user's `size: 64` doesn't remain.
- What it did: `` `feed.photo` names both `photo` and `photo(size: 64)`, so one needs another alias ``, which sends the requester to mend the wrong line.

### For the owner to decide
README.md or NOTES.md names each of these gaps. They were tried, and could hurt a user.
- **The order of an object's members is lost.** `users(by: {name: ASC, age: DESC})` and `users(by: {age: DESC, name: ASC})` become one fetch, sent with `age` first. On a server that sorts in the members' order, the first part gets the wrong order with no warning, even when it's alone.
- **An old schema gives wrong views with no warning.** `users(first: 10)` is sent as `users`, whatever the server's default has become. And if `Dog` is the only `Pet` that the Catalog knows, `pet { ... on Dog { name } }` gets a new kind's `name` when another part asks for `pet { name }`. Alone, it's refused for the missing `name`.
- **One part can spoil another's answer.** With `mail: String!`, `{ me { name } }` and `{ me { mail } }` share `me`. If `mail` fails, both views are `{"me":null}`. Two members for a `@oneOf` input, or `1e999` for a `Float`, join the batch too, and a server may then refuse all of it.
- **A Reader takes another batch's answer.** The Reader of `{ f(n: 1) }` returns the value that was fetched for `{ f(n: 2) }`.
- **Some JSON that a server may take is refused,** such as `{"content-type": 1}` for a custom scalar, and `1.0` for an `Int`.
- **Where an interface and its kinds disagree about a default** (the open question in NOTES.md), `{ pets { photo(size: 32) photo } }` is a clash on the first schema above. That's the safe choice, since a dog's two photos differ.
- **`max_size: 10_000` allows more time than the 2.5 s in README.md.** The request below, of 658 bytes, is accepted after 5 s with 4,000 more kinds, and after 62 s with 20,000. Half of those kinds implement just `A`, and half just `B`, and they're declared before `Z`. Few real schemas have this shape.

  ```graphql
  type Query { it: Node }
  interface Node { next: Node }
  interface P { v: A }
  interface Q { v: B }
  interface A { a: ID, b: ID }
  interface B { a: ID, b: ID }
  type N implements Node & P & Q { next: Node, v: Z }
  type O implements Node & P & Q { next: Node, v: Z }
  type R implements Node { next: Node, w: Z }
  type Z implements A & B { a: ID, b: ID }
  ```

  ```graphql
  { it { ...F0 } }
  fragment F0 on Node { next { ...F1 } ... on N { next { ...F1 } } }  # and so on, up to F8
  fragment F9 on Node { ... on P { v { x: a } } ... on Q { v { x: a } } ... on R { v: w { x: b } } }
  ```

## 2027-01-08, at a0cf1cc
A second look at the same code, where the first review didn't go. One small bug, which needs a hostile request and a JavaScript build. The two bugs above are still open.

### What was tried
All of it went through separate programs that import the package.
- 30,000 random batches with variables, conditions, nested inputs and shared fragments. A newly written model ran each request as a server would, coercing its variables instead of writing them in. Every merged query was valid and fetched nothing extra, all 109,632 views were right, and no valid request was refused.
- 60,000 damaged schemas and 180,000 damaged requests, and a schema with extensions, directives, descriptions and keywords as names. Nothing panicked. A build for node gave the same output on the quarter of the damaged texts that it was given.
- The deepest requests in tasks and under node. Also 2,000 tasks that share a Catalog and a Request, each with its own copy of one Batch, and README.md's example.
- Memory for 16 shapes of 1 MB of text. The worst took 115 bytes for each byte, which is near README.md's figure.
- 50,000 calls of `add_fragments`, a cycle of 200,000 fragments, and 300 requesters with 10,000 ids each. Each took under a second. A branch for each of 20,000 kinds took 2 s.

No browser, Wasm build or real server was tried.

### Bugs
**3. In a program that's built for node, a request of 7 KB overflows the stack and ends the program.**

```stet
catalog = Catalog(`scalar J type Query { n: Query, a(x: J): Int }`)
value = `{k:`.repeat(999) + "1" + "}".repeat(999)
text = `{n`.repeat(999) + `{a(x:` + value + ")}" + "}".repeat(999)
_ = catalog.request(text, max_size: 10_000) catch e { Console.print("refused: {e}") }
```

Build it with `stet build src/main.stet --js DIR`, and run `node DIR/main.js`. This was node 22.

- Right answer: it's accepted, as in a native build, or else refused as `:too_deep`. With 1,001 levels in the value, it's `:too_deep`. README.md says that the limit of 1,000 levels protects the stack, and allows text that isn't trusted under `max_size`.
- What it did: with either value, it printed `stopped: Depth` and `The recursion is too deep, or a memory limit left too little stack.`, and exited with 101. The `catch` didn't run. It also stops with 990 levels of each, but not with 950. The deep fields alone or the deep value alone are fine.

### For the owner to decide
- **`max_size` doesn't keep a view small, and the server can't see that it's large.** With `type Query { posts: [Post] } type Post { body: String }`, the request below has 1.5 KB, is accepted under `max_size: 10_000`, and is sent as `{ posts { body } }`. From an answer of 1 MB, with 100 posts of 10 KB, `reader.view` took 2.7 GB. The view is what was asked for. But the aliases never reach a server's own limits, and README.md's advice for text that isn't trusted mentions only the request's memory, at under 40 MB.

  ```graphql
  { ...A }
  fragment A on Query { p0: posts { ...B } p1: posts { ...B } }  # and so on, up to p49
  fragment B on Post { b0: body b1: body }  # and so on, up to b49
  ```
