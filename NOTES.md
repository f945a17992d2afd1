# Notes

## Open questions
- SPEC.md names no notation. Its words describe GraphQL, so schemas and requests are GraphQL text, and answers are JSON. Variables, directives, mutations, introspection and a response's `errors` aren't in SPEC.md, so they aren't supported. Are they wanted?
- SPEC.md has clashing fields renamed. That can't help when *one* requester uses one name for two different fields of a record, since its view has room for only one. Such a request is refused.
- One requester can spoil the answer for the others: a bad argument makes the server refuse the whole query, and a failed non-null field makes a shared record null. Should arguments be checked against the schema? That would stop most of the first. Only reading `errors` and asking again would stop the second.
- A Reader that's given another batch's answer can return another field's value, since both batches may have a key such as `photo`. Should keys be made from their arguments instead? Such an answer would then be refused, but queries would be harder to read.
- A request may use one name for different fields in branches that exclude each other, and checking that can take time that grows with the square of its size. Should those comparisons count against `max_size`? That would bound the time more tightly, but refuse some valid requests with a branch for each of many kinds.
- Nested branches on interfaces are kept in each order in which they're reached. So 1 KB of fragments over seven overlapping interfaces can make a query of 1.4 MB for one field, and only `max_size` stops it. Should `max_size` have a default? It has none, since SPEC.md gives no limit.

## Rules that must always hold
1. I get exactly the fields that I asked for, under my names and in my order, whoever else is in the batch.
2. I never get another field's value: fields at one place merge only when their names and arguments are equal.
3. A branch applies to just the kinds of record that it names, and is discarded only if no record could match it.
4. A fragment that includes itself is refused, with the chain that shows it.
5. If the server would accept each request, it accepts the merged one, which asks for nothing that nobody wanted, apart from records' kinds.
6. An answer that lacks something I asked for is refused, and never filled in.
7. Under `max_size`, neither fragments nor branches can multiply my fields, names or arguments beyond that limit.

## Other rules
- Arguments are equal whatever their order, spacing or string escapes. Numbers are compared as written, so `1` isn't `1.0`, and an argument that's left out isn't equal to its default.
- The merged query drops requesters' aliases. The first of some clashing fields keeps the field's name, and later ones get `_2`, `_3` and so on.
- Fields with equal names and arguments are still kept apart if their types differ in shape, as `Int` and `String` or `Pet` and `Pet!` do, since GraphQL refuses one key for both. One request can't use one name for both such forms of a record.
- One request may use a name for different fields in branches that no record is in together.
- A name that's asked for more than once appears once, where it's first mentioned for that record's kind, with all its subfields.
- `__typename` is added where a view depends on a record's kind, or braces would be empty. It's in a view only if that requester asked for it.
- Where a view depends on a record's kind, a kind that the schema doesn't allow there is refused. A branch that fits every kind that's allowed there is applied without looking, so the Catalog's schema has to be the server's current one.
- A field stays in a branch on the interface that it was written on if the subtype requires an argument for which the interface has a default. If that subtype is an interface that nothing implements, the field is left out.
- A record to which no branch applies has the view `{}`. Nulls and the values of leaves, including lists such as `[ID]`, are passed on unchecked.
- Unknown names, missing or needless subfields and cycles are refused even in unused fragments and impossible branches. A clash is refused only in what a request expands to, so `add_fragments` doesn't find one.
- A fragment can't take the name of a shared one. Two requests may each have their own of the same name.
