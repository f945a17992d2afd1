# Notes

## Open questions
- Is this a real clash? One name is used for a record in two forms, on two interfaces, and one of those doesn't declare the other's argument. That's fetched from each kind itself. But if the fields also leave out an argument that a kind requires, and only the interfaces give a default, they can't be sent on that kind, and the record would come back in two halves. Rule 1 comes before rule 16, so it's refused, as GraphQL would. Giving the required argument mends it. tests/forms.tests has an example.

## Rules that must always hold
1. I get exactly the fields that I asked for, under my names and in my order, whoever else is in the batch.
2. I never get another field's value: fields at one place merge only when their names and arguments are equal, apart from arguments that spell out a default.
3. A branch applies to just the kinds of record that it names, and is discarded only if no record could match it.
4. A fragment that includes itself is refused, with the chain that shows it.
5. If the server would accept each request, it accepts the merged one, which asks for nothing that nobody wanted, apart from records' kinds.
6. An answer that lacks something I asked for is refused, and never filled in.
7. Under `max_size`, neither fragments, branches nor variables can multiply my fields, names or arguments beyond that limit. Using a large value many times can't fill memory, even in dropped or unused parts.
8. If the schema rules out my arguments, I'm refused before I can join a batch. That includes a misspelled argument or member whose variable has no value.
9. If my arguments fit, I'm never refused for them, and checking changes no value and fills in none of the schema's defaults.
10. Once it's been checked, my request works as if I'd written my values in and deleted what's dropped, whoever else uses the same variables' names or fragments.
11. No value, whatever it holds, changes the merged query's meaning outside its own places.
12. Two parts that differ only in spelling out a default share one fetch, unless the field's types disagree about that default. An argument is left out only if the type that it's sent on, and every kind that's asked, have that default.
13. If nobody in a batch spells out a default, no argument that has a value is left out of its query.
14. Under `max_bytes`, I never get a view whose compact JSON is longer, and cutting stops at the limit. A view that fits is the same as without it.
15. No request overflows the stack, natively or under node, and both give it the same result.
16. I'm refused for a clash only if the name that's reported really clashes, whatever else my request has.
17. Two parts that ask for a field with the very same arguments share one fetch, unless its shapes differ or one of them uses that name for both forms.

## Other rules
- Arguments are equal whatever their order, spacing or string escapes. Numbers are compared as written, so `1` isn't `1.0`. An argument is compared with its default in the same way, so `1` isn't the default `[1]` either.
- A clash goes by the kinds that the schema's types allow at that place, so it's refused even in an interface that nothing implements.
- Where one name has both forms, a field may be sent with a default that only its namesake spelled out. That never changes a value.
- A clash is reported with the arguments that remain.
- The merged query drops requesters' aliases. The first of some clashing fields keeps the field's name, and later ones get `_2`, `_3` and so on.
- Fields with equal names and arguments are still kept apart if their types differ in shape, as `Int` and `String` or `Pet` and `Pet!` do, since GraphQL refuses one key for both. One request can't use one name for both such forms of a record.
- One request may use a name for different fields in branches that no record is in together.
- A name that's asked for more than once appears once, where it's first mentioned for that record's kind, with all its subfields.
- `__typename` is added where a view depends on a record's kind, or braces would be empty. It's in a view only if that requester asked for it.
- Where a view depends on a record's kind, a kind that the schema doesn't allow there is refused. A branch that fits every kind that's allowed there is applied without looking, so the Catalog's schema has to be the server's current one.
- A field stays in a branch on the interface that it was written on if the subtype requires an argument for which the interface has a default. If that subtype is an interface that nothing implements, the field is left out.
- A record to which no branch applies has the view `{}`. Nulls and the values of leaves, including lists such as `[ID]`, are passed on unchecked.
- Unknown names, bad arguments, mistakes with variables, missing or needless subfields and cycles are refused even in unused fragments, impossible branches and dropped items. So is a value that would nest too deeply there, though it doesn't count against `max_size`. A clash is refused only in what a request expands to, so `add_fragments` doesn't find one.
- A fragment can't take the name of a shared one. Two requests may each have their own of the same name.
- A list in brackets is always read as the items of a list type, so `[null]` doesn't fit `[Json!]`, though it fits `Json!`.
- An `ID`'s whole number is written as an `Int`'s is, so `1.0` and `1e2` don't fit it.
- Where a single item without brackets doesn't fit, the refusal names the list's type, and its path has no index.
- A schema that declares `scalar Int`, or another built-in scalar, keeps that scalar's rule. One that declares the name as anything else gets the rule for what it declared.
- Slips in a schema's arguments, enums and inputs don't stop it from loading. An argument or a member with no type takes any value. One that's declared twice has its last type and that declaration's default, counting extensions last. It's required if either declaration requires it, and is then always sent. An `extend` of the wrong sort, such as `extend enum` of an input type, adds nothing.
- A variable's type may be a record or a name that the schema doesn't declare, and then takes any value, as an argument of that type does.
- It's the variable's type that makes a string an enum's value. So `"NEW"` for a `String` or a custom scalar stays a string, and doesn't fit where an enum belongs. `"null"` is never an enum's value, even if a schema lists it.
- The values are a JSON object, or `null` for none. Any other JSON is refused.
- A default is checked even if a value is given, and a value that nests too deeply is refused even if it's unused.
- A condition whose variable has no value is refused as a missing value, and one whose variable is anything but `true` or `false` as a bad value. Any other mistake in a directive is a syntax error.
- A query whose fields are all dropped still needs an object as its answer's `data`.
