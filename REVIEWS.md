# Reviews

## 2027-01-09, of edf2f14
**I found no bug.** Some gaps that README.md or NOTES.md name could still hurt a user, and are listed below.

### What I tried
I called `expand_text` and `to_json_schema` from a separate project, which added the package as README.md says.

- **Random definitions.** I ran 720,000 sets of definitions with defaults, requirements, spreads and recursion, and 1.2 million roots of those that were accepted. A model of my own checked the roots' verdicts, their JSON Schema and, where no record or union is spelled, the words of their names. It differed on 18 roots, each refused with "can't be spread". The four that I read were the rule that a default passes a parameter on. Nothing panicked, reversing the definitions changed no verdict, and every refusal of a root was placed in that root.
- **Text and names.** About 60 inputs by hand: odd numbers, strings, comments and line ends, keywords as names, and arguments whose words look alike.
- **Size.** 200,000 roots, a record of 300,000 fields and a union of 500,000 strings each take a second or less. Schemas 990 levels deep were expanded, or refused as too deep. A dozen new hostile inputs each ended within a second under a `max_steps` of a million.

### For the owner to decide
These are all documented. The likeliest to hurt come first.

1. **An everyday name gets a hash, for the sake of an application that can't be used.** Take the ticket's definitions, with `Cursor: string = string` and `type MyError = { m: string }`. `Result<Page<User>, MyError>` is `Result_of_Page_of_User_and_MyError_ac9fc8715fb152c9`, and it had no hash before the ticket. The plain words are kept for `Result<Page<User, MyError>>`, which is refused. This is the first open question in NOTES.md. Settle it soon, since a later change would rename clients' classes again.
2. **An alias that has the new short name is refused.** Someone who disliked the long names may have written `type Page_of_User = Page<User>`. With that root, they now get `Page_of_User and Page<User, string> would both be named Page_of_User`. The same definitions pass with no roots.
3. **Large tagged unions are slower than NOTES.md's figures suggest.** It gives a second for 1,000 records against 1,000. I gave each event 30 shared fields, its own `kind` and its own 10 strings for a `status`, with `type Env<T: Event>` and the root `Env<Stored<E>>` for each event `E`. 300 events take 0.8 s, 1,000 take 15 s and 650 MB, and 2,000 take 72 s and 2.5 GB. Even 100 events take more than a million steps. With the roots `Env<E>`, 1,000 take 0.06 s.
4. **Two records can't each hold a trimmed copy of the other.** `type User = { id: string, team: { ...Team, -members } }` with `type Team = { id: string, members: list<{ ...User, -team }> }` gives `spreads need each other forever`, though the result would be finite. So does `type Node = { id: string, parent?: { ...Node, -parent } }`. Going through a named definition, such as `New<Team>`, works, but the message doesn't say so.
5. **Removing a field doesn't forbid it.** The JSON Schema of `{ ...User, -password }` accepts a value with any `password`, since records stay open. Someone who validates requests or responses with it may expect otherwise.
6. **A long chain of spreads that passes a parameter can use up memory.** The links are `type A1<T: {}> = { ...A0<T>, f0: 1 }` and so on. README.md gives a second for 200 of them. 400 take 7 s and 1.3 GB. I stopped 900, which are 32 KB of text, after 58 s and 11 GB. Only generated or hostile input would have such a chain, but there's no `max_steps` by default.
7. **In a file whose lines end in carriage returns alone, every typo is on line 1.** `type A=1␍type B=2␍type C=?` gives `line 1, column 26`, where an editor shows line 3.

## 2027-01-09, of 8accdb8
A second review, of what the first didn't try. **I found one bug:** some hostile input gets around `max_steps`. I found no wrong name, definition or verdict.

### The bug
**Under `max_steps`, the time can grow with the square of the limit.** This script writes the definitions and the one root, which I gave to `expand_text` in a native build.

```python
def hostile(aliases, uses, depth=995):
    source = "".join(f"type C{i}<T> = C{i + 1}<T>\n" for i in range(aliases))
    source += f"type C{aliases}<T> = {{ a: list<list<list<list<list<list<T>>>>>> }}\n"
    source += "type N<T, U = { ...C0<T> }> = null\n"
    fields = ", ".join(f"f{i}: N<T, {{ a: {i} }}>" for i in range(uses))
    source += f"type W<T> = {{ {fields} }}\n"
    return source, ["W<" + "list<" * depth + "1" + ">" * depth + ">"]
```

| `aliases` | `uses` | Text | `max_steps` | Time | Time with a `depth` of 900 |
|-|-|-|-|-|-|
| 35,000 | 20,000 | 1.5 MB | 1 million | 8 s | 0.25 s |
| 70,000 | 40,000 | 3 MB | 2 million | 35 s | 0.4 s |
| 140,000 | 80,000 | 6 MB | 4 million | 236 s | 0.9 s |

- **The right answer** is `too_many_steps`, in about the time of the last column. Rule 8 in NOTES.md says that a call's time is about in proportion to the limit plus the size of the input. README.md offers the limit for input that isn't trusted, and allows its own hostile inputs 3 seconds for a million steps.
- **What it did** was give that answer, but only after the time shown. Doubling the limit and the text made it four to seven times slower, so one request can hold a server's core for minutes.
- **It's new with the shorter names.** At d1f779f, the commit before that ticket, the same inputs take 0.2 s, 0.5 s and 0.9 s. With a `depth` of 995, `N`'s default would be too deep to fill in, which NOTES.md says isn't a fault. With 900 it wouldn't be.

### What I tried
I called the package from separate projects, on 200,000 random sets of definitions and roots, of which 121,000 were accepted. None of the first four below found a fault.

- **Against the version before the shorter names.** Apart from names that clash, the two gave the same messages, the same applications and the same digits in a hash, and the same bodies once renamed.
- **Values built by hand.** I gave `expand` each set again with unions of one, unions inside unions, repeated members, and `:built` for a plain record. The verdicts and outputs were the same. About 200 refusals had another message, and the five that I read named another of the set's faults.
- **Round trips.** The printed output expands to the same JSON Schema. Printed definitions parse to the same result. An instance's `application`, given as a root, gets that instance's name.
- **The other calls.** Whatever `check` refuses, `expand` refuses in the same words, and `to_json_definitions` agrees with `to_json_schema`. Under limits from 0 to 3,000, each call gave its unlimited result or `too_many_steps`.
- **Size and depth.** Large APIs and enums of a dozen shapes, and schemas up to 5,000 levels deep, natively, in a task, in JavaScript and in Wasm. By reading the code I looked for work that `max_steps` doesn't count, and found just the bug above.

### For the owner to decide
The first review's seven still stand. README.md and NOTES.md don't spell out these three.

1. **A record can't keep a history of its own changes with the ticket's `Change`.** Given `type Change<T: {}, Body = { ...?T }> = { before: T, patch: Body }`, `type User = { id: string, history: list<Change<User>> }` gives `in User: spreads need each other forever: User -> User`. That follows from the rules once the default is filled in. But `User` has no spread as it's written, README.md says that a field can name an application, and the message doesn't mention `Change`. It's accepted with `Body = Patch<T>`, or with the spread in `Change`'s body.
2. **Checking one large API against another can be slow, even if every union is small.** For each `i` below `n`, I wrote a record like `type A7 = { kind: 7, next: A14 | A15 }`, which names `2i` and `2i + 1` modulo `n`, and the same for `B`. Given `type Compatible<New: Old, Old> = New`, the root `Compatible<B0, A0>` takes 2.8 s and 460 MB for an `n` of 1,000, and 13 s and 1.8 GB for 2,000. It takes 0.03 s if each record also has a required field of its own, as most would. The notes only warn of large unions.
3. **In Wasm, the limit of 1,000 levels doesn't protect the stack.** Under `stet run --wasm`, a record that's nested 700 deep, which is 3 KB of text, ends the program with `stopped: Depth`. So does a chain of 700 spreads, and so does a record nested 5,000 deep, which should be a `ParseError`. With 600, both work. Native and JavaScript builds handled all of these. It matters if a page is to read schemas that it doesn't trust.
