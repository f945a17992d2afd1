# Notes

## Open questions
- SPEC.md names no notation. Its words describe GraphQL, so schemas and requests are GraphQL text, and answers are JSON. Variables, directives, mutations and a response's `errors` aren't in SPEC.md, so they aren't supported. Are they wanted?
- SPEC.md has clashing fields renamed. That can't help when *one* requester uses one name for two different fields of a record, since its view has room for only one. Such a request is refused.

## Rules that must always hold
1. I get exactly the fields that I asked for, under my names and in my order, whoever else is in the batch.
2. I never get another field's value: fields at one place merge only when their names and arguments are equal.
3. A branch applies to just the kinds of record that it names, and is discarded only if no record could match it.
4. A fragment that includes itself is refused, with the chain that shows it.
5. If the server would accept each request, it accepts the merged one, which asks for nothing that nobody wanted, apart from records' kinds.
6. An answer that lacks something I asked for is refused, and never filled in.
