# Reviews

## 2027-01-09, of edf2f14
**I found no bug.** Some gaps that README.md or NOTES.md name could still hurt a user, and are listed below.

### What I tried
I called `expand_text` and `to_json_schema` from a separate project, which added the package as README.md says.

- **Random definitions.** I ran 720,000 sets of definitions with defaults, requirements, spreads and recursion, and 1.2 million roots of those that were accepted. A model of my own checked the roots' verdicts, their JSON Schema and, where no record or union is spelled, the words of their names. It differed on 18 roots, each refused with "can't be spread". The four that I read were the rule that a default passes a parameter on. Nothing panicked, reversing the definitions changed no verdict, and every refusal of a root was placed in that root.
- **Text and names.** About 60 inputs by hand: odd numbers, strings, comments and line ends, keywords as names, and arguments whose words look alike.
- **Size.** 200,000 roots, a record of 300,000 fields and a union of 500,000 strings each take a second or less. Schemas 990 levels deep were expanded, or refused as too deep. A dozen new hostile inputs each ended within a second under a `max_steps` of a million.

### For the owner to decide
These are all documented. The likeliest to hurt come first.

1. **An everyday name gets a hash, for the sake of an application that can't be used.** Take the ticket's definitions, with `Cursor: string = string` and `type MyError = { m: string }`. `Result<Page<User>, MyError>` is `Result_of_Page_of_User_and_MyError_ac9fc8715fb152c9`, and it had no hash before the ticket. The plain words are kept for `Result<Page<User, MyError>>`, which is refused. This is the first open question in NOTES.md. Settle it soon, since a later change would rename clients' classes again.
2. **An alias that has the new short name is refused.** Someone who disliked the long names may have written `type Page_of_User = Page<User>`. With that root, they now get `Page_of_User and Page<User, string> would both be named Page_of_User`. The same definitions pass with no roots.
3. **Large tagged unions are slower than NOTES.md's figures suggest.** It gives a second for 1,000 records against 1,000. I gave each event 30 shared fields, its own `kind` and its own 10 strings for a `status`, with `type Env<T: Event>` and the root `Env<Stored<E>>` for each event `E`. 300 events take 0.8 s, 1,000 take 15 s and 650 MB, and 2,000 take 72 s and 2.5 GB. Even 100 events take more than a million steps. With the roots `Env<E>`, 1,000 take 0.06 s.
4. **Two records can't each hold a trimmed copy of the other.** `type User = { id: string, team: { ...Team, -members } }` with `type Team = { id: string, members: list<{ ...User, -team }> }` gives `spreads need each other forever`, though the result would be finite. So does `type Node = { id: string, parent?: { ...Node, -parent } }`. Going through a named definition, such as `New<Team>`, works, but the message doesn't say so.
5. **Removing a field doesn't forbid it.** The JSON Schema of `{ ...User, -password }` accepts a value with any `password`, since records stay open. Someone who validates requests or responses with it may expect otherwise.
6. **A long chain of spreads that passes a parameter can use up memory.** The links are `type A1<T: {}> = { ...A0<T>, f0: 1 }` and so on. README.md gives a second for 200 of them. 400 take 7 s and 1.3 GB. I stopped 900, which are 32 KB of text, after 58 s and 11 GB. Only generated or hostile input would have such a chain, but there's no `max_steps` by default.
7. **In a file whose lines end in carriage returns alone, every typo is on line 1.** `type A=1␍type B=2␍type C=?` gives `line 1, column 26`, where an editor shows line 3.
