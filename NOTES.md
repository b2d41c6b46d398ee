# Notes

## Open questions
None.

## Rules that must always hold
1. Equal applications share one definition.
2. Different applications never share a name.
3. An application's name and definition don't change when I add, remove or reorder other definitions or roots.
4. Ordinary recursion is accepted. Recursion that grows forever is refused before anything is expanded, and I'm shown the cycle responsible.
5. No parameter remains in the output.
6. Every argument meets its requirements.
7. The output has exactly the definitions that my roots reach, and each means what I wrote, in JSON Schema too.
8. If I set `max_steps`, the time and memory that a call takes are about in proportion to that limit plus the size of my input, and so is writing out its result. A limit that isn't reached changes nothing.
9. From a parse failure alone, I can tell which of my texts is wrong, and where in it.
10. A text that parses gives the same result whether its lines end in line feeds, carriage returns or both, and with or without a byte order mark at its start.
11. A built record behaves exactly as the same record written out by hand: in the output, in JSON Schema, in names and in requirements.
12. A fault in a definition, such as a record that can't be built, is refused before anything is expanded, even if no root reaches it.
13. Writing a default out gives the same name as leaving it to be filled in.
14. If an application has no argument to leave out, at any depth, its name has the same words and hash as it would if no parameter had a default.
15. No depth of input ends my program. It gives the same result or refusal natively, in JavaScript and in Wasm, and I can write that out.

## Other rules
These are the rules that neither SPEC.md nor README.md gives.

### Text
- A name is an ASCII identifier, and can't be `any`, `null`, `boolean`, `integer`, `number`, `string`, `true`, `false`, `list` or `map`. A field's name can be any string.
- A string is written as in JSON, but half of a surrogate pair is refused.
- A literal is its value, however it's spelled. So `007` is `7`, `-0` is `0` and `"\u0061"` is `"a"`.
- A byte order mark at the start of a text counts in a `ParseError`'s `offset`, so that the offset is into the text that I gave.

### Parameters and defaults
- A parameter hides a definition of the same name, and can't take arguments.
- Parameters with defaults come last. A default can use only earlier parameters, while a requirement can use any, including its own.
- A default has to meet its requirement even if nothing relies on it. Defaults that need each other forever, as in `type A<T = A> = T`, are refused.
- A parameter can't be its own requirement, whether directly, as in `T: T`, through another, as in `T: U` with `U: T`, or by a spread, as in `T: { ...T }` or `T: Patch<T>`. Its requirement can have it inside a field.

### Requirements
- A schema that has no finite value, such as `type A = { next: A }`, is accepted, and has to meet requirements by its shape.
- Inside a definition, where a requirement spreads a parameter, the argument has to get each of that parameter's fields from it, or from a parameter that's required to fit it. So `{ ...T, a: 1 }` doesn't meet `{ ...T }`, even given `T: { a: 1 }`. A field before that spread has to be met too, unless the parameter's own requirement lists it without `?`.
- An argument that fails its requirement in several ways may be refused for any of them. If it's also spread and isn't a record, it's still refused for the requirement.

### Recursion
- Growth is refused even where the output wouldn't show it. That may be in an argument that's never used, as in `type A<T> = Id<A<list<T>>>` with `type Id<T> = string`, because checking a requirement may have to look inside that argument. Or it may be in a field that's then removed or replaced, as in `type A<T> = { x: A<list<T>>, -x }`.
- For growth, an argument counts as the record that it builds, so `A<{ x: T, -x }>` doesn't wrap `T`.

### Built records
- Two fields that are written with one name are refused even if there's a removal between them.
- A union of one record with itself, such as `User | User`, is that record, so it can be spread.
- A parameter counts as spread wherever its definition spreads it, or passes it on to be spread: in the body, in a requirement, or in a default, even where I give that default's argument. So given `type F<T: {}, U: {} = T> = { ...U }`, `F<map<string>, User>` is refused.
- A cycle names every default with a spread that leads from one of its definitions to the next, even if a spread in a body does so too. A default that only passes its parameter to another isn't named.

### Names
- An expansion is refused if two of its definitions would have one name, since renaming either would make a name depend on the roots. The same definitions are accepted with roots that don't reach both. It can happen in three ways.
  - I've defined the name that an application gets, such as `Page_of_User` beside `Page<User>`. That's so even if mine is an alias of that application, or has parameters whose arguments are all left out.
  - An argument's name copies the words and hash of another application's argument, as in `Page<minus_1_HASH>` beside `Page<-1>`.
  - Two applications' hashes collide.
- Leaving arguments out only calls for a hash if another application has the same words. That one counts even if nothing uses it, or it wouldn't meet its requirements, so that a name depends on neither. So `Result<Page<User>, MyError>` has a hash even if `Page<User, MyError>` would be refused.

### The output
- A definition that's only an unused argument, as `Team` is in `Id<Team>` given `type Id<T> = string`, isn't in the output. Its use is still checked.
- An alias such as `type Users = Page<User>` stays in the output, as a reference.
- Fields and union members keep the order that they were written in, except in an argument, where they're sorted. A spread copies fields in that order. Definitions are sorted by name.
- A message, or an instance's `application`, shows about 60 parts of a schema, and `…` for the rest.

### Depth
- The output is readable as input only up to 500 levels deep. A body and an argument, even one that's spread, can each be that deep, so a definition in the output can be about twice that, and `parse` refuses it. Any deeper, and the expansion is refused.
- Filling in a default counts as nesting, so a chain of over 250 defaults may be refused as too deep, depending on the order of its definitions. But where I give the argument, a default that would be too deep to fill in isn't a fault, and isn't equal to that argument.
- A chain of spreads is as deep in whatever order its definitions are. Aliases don't count toward its depth, and nor do the lists, maps and applications between two spreads. As with any argument that gets too deep, a long chain that's passed into another may only be refused once a root reaches it.

### Steps and time
- If `max_steps` runs out while a fault is being described, the problem is `too_many_steps`, and not that fault.
- Telling whether an argument that I give equals its default can take as many steps as filling that default in. Telling whether another application has the same words can take as many as filling in its defaults, for each way to read them.
- Each different union in a requirement takes steps for all that it includes. So 1,000 different unions that each name one union of 1,000 members take a million.
- Records that tags don't tell apart may be compared pair by pair, whether they're in one large union or linked through many small ones. In a union, one record without the tag, such as `{ kind: string }`, is enough for that: 1,000 against 1,000 take 2 s, and 3,000 against 3,000 take 30 s and 4 GB.
- A chain of spreads that passes a parameter along, with links like `type A1<T: {}> = { ...A0<T>, f0: 1 }`, takes about eight times the time and memory when it's twice as long. 400 links take 4 s and 1.3 GB.
