# Notes

## Rules that must always hold
1. **Views.** I get exactly the fields that I asked for, under my names and in my order, whoever else is in the batch. An answer that lacks one of them is refused, and never filled in.
2. **Merging.** I never get another field's value: fields at one place merge only when their names and arguments are equal, apart from arguments that spell out a default.
3. **Sharing a fetch.** Two parts that ask for a field with the very same arguments share one fetch, unless its shapes differ or one of them uses that name both with and without a default. So do two that differ only in spelling out a default, unless the field's types disagree about it. An argument that has a value is left out only if it's the default of the type that it's sent on, and of every kind that's asked.
4. **Clashes.** I'm refused for a clash only if the name that's reported really clashes, whatever else my request has. There's one exception. Say that one name is used for a record both with and without a default, on two interfaces, and one of those doesn't declare that argument. Such a record has to be fetched from each kind itself. But if the fields also leave out an argument that a kind requires, and only the interfaces give it a default, they can't be sent on that kind. The record would come back in two halves, so it's refused, as GraphQL would. Giving the required argument mends it.
5. **Branches.** A branch applies to just the kinds of record that it names, and is discarded only if no record could match it.
6. **Cycles.** A fragment that includes itself is refused, with the chain that shows it.
7. **The merged query.** If the server would accept each request, it accepts the merged one, which asks for nothing that nobody wanted, apart from records' kinds.
8. **Arguments.** I'm refused for my arguments exactly when the schema rules them out, and before I can join a batch. That includes a misspelled argument or member whose variable has no value. Checking changes no value, and fills in none of the schema's defaults.
9. **Variables.** Once it's been checked, my request works as if I'd written my values in and deleted what's dropped, whoever else uses the same variables' names or fragments. No value, whatever it holds, changes the merged query's meaning outside its own places.
10. **A request's size.** Under `max_size`, neither fragments, branches nor variables can multiply my fields, names or arguments beyond that limit. Using a large value many times can't fill memory, even in dropped or unused parts.
11. **A view's length.** Under `max_bytes`, I get my whole view if its compact JSON fits. Otherwise I'm refused, and cutting stops at the limit.
12. **The stack.** No request overflows it, natively or under node, and both give a request the same result.

## Other rules

### Merging and views
- The merged query drops requesters' aliases. The first of some clashing fields keeps the field's name, and later ones get `_2`, `_3` and so on.
- Fields with equal names and arguments are still kept apart if their types differ in shape, as `Int` and `String` or `Pet` and `Pet!` do, since GraphQL refuses one key for both. One request can't use one name for both such forms of a record.
- One request may use a name for different fields in branches that no record is in together.
- A clash goes by the kinds that the schema's types allow at that place, so it's refused even in an interface that nothing implements. It's reported with the arguments that remain once defaults are left out.
- A name that's asked for more than once appears once, where it's first mentioned for that record's kind, with all its subfields.
- `__typename` is added where a view depends on a record's kind, or braces would be empty. It's in a view only if that requester asked for it.
- A branch that fits every kind that the schema allows at its place is applied without looking at the record's kind.
- A field stays in a branch on the interface that it was written on if the subtype requires an argument for which the interface has a default. If that subtype is an interface that nothing implements, the field is left out.
- A record to which no branch applies has the view `{}`. Nulls and the values of leaves, including lists such as `[ID]`, are passed on unchecked.
- A fragment can't take the name of a shared one. Two requests may each have their own of the same name.
- A view that's too large is refused with the path where cutting stopped. If the answer also lacks something, it may get either refusal.

### Arguments
- A field's arguments are judged in the type that it's written on, with the values and members that any `extend` adds. `__typename` has none. An argument is required if it's non-null and has no default.
- A value has to fit its type at every depth. `null` fits any type but a non-null one, whatever its default.
- An `Int` is a whole number from -2147483648 to 2147483647, with no point or exponent. A `Float` is any number. An `ID` is a string, or a whole number of any size that's written as an `Int` is. A `String` is a string, a `Boolean` is `true` or `false`, and an enum's value has no quotes.
- An input type takes an object, whose members follow the rules for arguments. A custom scalar, a record or a type that isn't declared takes any value, apart from the rule for `null`.
- A list type takes items that fit, or a single item without brackets, at any of its levels. A list in brackets is always read as its items, so `[null]` doesn't fit `[Json!]`, though it fits `Json!`.
- A refusal's path starts with the argument or the variable, and counts items from 0. Where a single item without brackets doesn't fit, it names the list's type, and has no index. Of several mistakes, any one may be reported.
- Arguments are equal whatever their order, spacing or string escapes. Numbers are compared as written, so `1` isn't `1.0`, and nor is it `[1]`.
- A schema that declares `scalar Int`, or another built-in scalar, keeps that scalar's rule. One that declares the name as anything else gets the rule for what it declared.
- Slips in a schema's arguments, enums and inputs don't stop it from loading. An argument or a member with no type takes any value. One that's declared twice has its last type and that declaration's default, counting extensions last. It's required if either declaration requires it, and is then always sent. An `extend` of the wrong sort, such as `extend enum` of an input type, adds nothing.
- Unknown names, bad arguments, mistakes with variables, missing or needless subfields and cycles are refused even in unused fragments, impossible branches and dropped items. So is a value that would nest too deeply there, though it doesn't count against `max_size`. A clash is refused only in what a request expands to, so `add_fragments` doesn't find one.

### Defaults
- A whole argument is compared with its default, as it would be with another argument, even if its value comes from a variable. So `null` equals only a default of `null`, and an object that's sent keeps all its members. An argument that's left out is still checked.
- Where a field's types disagree about a default, it's kept if another part could have to send it for the same records. Say that `size` is 64 for a `Pet` and a `Dog`, and 128 for a `Cat`. Then `pet { ... on Dog { photo(size: 64) } }` keeps its argument, and `dog { photo(size: 64) }` loses it. So parts that spell it differently may fetch twice.
- One request may use one name both with and without a default, if every kind that's asked for both has that default. So `pet { photo photo(size: 64) }` is a clash, since a cat's two photos differ. The name may be sent in either form, which never changes a value, or in a branch for each kind if neither suits them all. What that adds counts against `max_size`.

### Variables and conditions
- A variable can stand for an argument, a list's item or an object's member, in the query and in its own or shared fragments. It has to be declared once, and may be unused.
- The values are a JSON object, or `null` for none. Any other JSON is refused. Values for undeclared names are ignored.
- A value has to fit its variable's type, by the rules for arguments, and the arguments that result have to fit too. A variable's type isn't otherwise compared with the place where it's used.
- A variable with no value takes its default, and a given `null` is a value. With neither, a non-null variable is refused. Any other leaves its argument or member out, and is `null` as a list's item.
- A default has to fit, and can't hold a variable. It's checked even if a value is given, and a value that nests too deeply is refused even if it's unused.
- A variable's type may be a record or a name that the schema doesn't declare, and then takes any value, as an argument of that type does.
- JSON gives an enum's value as a string, at any depth, and that's sent without quotes. Numbers stay as written. It's the variable's type that makes a string an enum's value, so `"NEW"` for a `String` or a custom scalar stays a string, and doesn't fit where an enum belongs. `"null"` is never an enum's value, even if a schema lists it.
- A shared fragment is checked when it's added, with each variable taken to be given and to fit. The rest is checked for each request whose text includes it, directly or not.
- An item may have `@include` and `@skip` once each, and is dropped if either says so. Their `if` is a required `Boolean!`. The merged query has no directives.
- A condition whose variable has no value is refused as a missing value, and one whose variable is anything but `true` or `false` as a bad value. Any other mistake in a directive is a syntax error.
- A record or a query whose fields are all dropped has the view `{}`. Such a record is still `null` if the answer has that.
