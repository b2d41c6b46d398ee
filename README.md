# schemas
This is a Stet package that expands schemas with type parameters into concrete named definitions. You define a page, a result or a tree once, and it writes out each one that you use, for tools that accept only concrete schemas, such as code generators and JSON Schema validators. It checks each use against its requirements, and refuses recursion that would expand forever.

## Getting started
In your own Stet project, run `stet add DIR team/schemas`, where DIR is this folder. Then save this program as example.stet.

```stet
import team/schemas

const api = `
  type Page<T: { id: string }, Cursor = string> = { items: list<T>, next?: Cursor }
  type Tree<T> = { value: T, children: list<Tree<T>> }
  type User = { id: string, role: "admin" | "member" }
  `

fn main() {
  expansion = schemas.expand_text(api, ["Tree<Page<User>>"])
  Console.print("{expansion}")
}
```

`stet run example.stet` prints this.

```text
type Page_of_User = { items: list<User>, next?: string }
type Tree_of_Page_of_User = { value: Page_of_User, children: list<Tree_of_Page_of_User> }
type User = { id: string, role: "admin" | "member" }
```

A definition with its arguments, such as `Page<User>`, is an *application*. The schemas that you ask for, here just `Tree<Page<User>>`, are the *roots*. The output has one definition for each application that the roots reach. To get it as JSON Schema, print `schemas.to_json_schema(expansion).json()` instead.

If something is wrong, the call fails, and says where and why. `Page` requires an id, so the root `Page<{ name: string }>` is refused with this message.

```text
in root 1: Page<{ name: string }, string> requires T: { id: string }, but T.id is missing
```

For a longer example, run `stet run demo/main.stet` in this folder.

## Notation
| Write | For |
|-|-|
| `type Name<T, U: Requirement = Default> = …` | A definition. Its parameters are optional, and so are their requirements and defaults. |
| `any`, `null`, `boolean`, `integer`, `number`, `string` | JSON's kinds of value. |
| `"admin"`, `42`, `true` | Just that value. |
| `list<T>`, `map<T>` | An array, or an object with any keys. |
| `{ id: string, "content-type"?: T }` | A record. `?` marks a field that may be absent. |
| `{ ...S }`, `{ ...?S }` | Among a record's fields, a copy of those of `S`. With `?`, each copy is optional. |
| `{ ...S, -id, -"any name" }` | Among a record's fields, the removal of one. The record stays open. |
| `A \| B` | A value of either. |
| `Name`, `Name<A, B>` | A parameter, or a use of a definition. |
| `// …` | A comment, up to the next line feed or carriage return. |

One byte order mark (U+FEFF) at the very start of a text is skipped, and isn't counted in columns. Anywhere else it's a character in a string or a comment, and a parse error outside them.

## Building records from others
A record can be built from others, so the stored form of a resource, the one that creates it and the one that patches it are each defined once.
```text
type Stored<T: {}> = { ...T, id: string, created: string }
type New<T: { id: string }> = { ...T, -id }
type Patch<T: {}> = { ...?T }
type User = { name: string, id: string, age?: integer }
```
The roots `Stored<User>`, `New<User>` and `Patch<New<User>>` give just these.
```text
type New_of_User = { name: string, age?: integer }
type Patch_of_New_of_User = { name?: string, age?: integer }
type Stored_of_User = { name: string, id: string, age?: integer, created: string }
```

Two records can each hold a trimmed copy of the other, if you give the copies names. Written in place, as in `team: { ...Team, -members }`, their spreads would need each other forever.
```text
type Brief = { ...Team, -members }
type Member = { ...User, -team }
type User = { id: string, team: Brief }
type Team = { id: string, members: list<Member> }
```
The root `User` gives just these.
```text
type Brief = { id: string }
type User = { id: string, team: Brief }
```

## Calls
| Call | What it does |
|-|-|
| `parse(text)`, `parse_schema(text)` | Read definitions, or one root. You can also build `Definition`, `Schema` and `Entry` values yourself. |
| `check(definitions)` | Checks every definition, and expands nothing. |
| `expand(definitions, roots)` | Checks them and the roots, and returns an `Expansion`: the concrete `roots`, and the `definitions` that they reach, by name. |
| `expand_text(source, roots)` | Parses, and then expands. |
| `to_json_schema(expansion)` | Returns a JSON Schema 2020-12 document as a `json.Tree`. Its `.json()` is the text. |
| `to_json_definitions(expansion, prefix)` | Returns the definitions alone, as for OpenAPI's `"#/components/schemas/"`. |

You can print each failure, or match on its parts (core/problems.stet). `expand_text` fails with the first of these that applies.

| Failure | When | What it has |
|-|-|-|
| `ParseError` | The source can't be parsed, or the text that you gave to `parse` or `parse_schema`. | A `message`, a `line` and a `column`, and the `offset` in bytes. Lines are counted by line feeds alone, so a text whose lines end in bare carriage returns is all on line 1. |
| `RootParseError` | A root that you gave to `expand_text` can't be parsed. | The first such root's `index`, from 0, and its `error`, which is a `ParseError` within that root. It prints counting from 1, as in `in root 2: expected a schema, on line 1, column 1`. |
| `Problem` | A definition or a root is refused. | The first problem's `place` and `fault`. |

## Rules
These are the main rules. NOTES.md has those for rarer cases.

### Equal applications
Equal applications have the same arguments once defaults are filled in. The order of a record's fields doesn't count, and nor does the order, grouping or repetition of a union's members. A definition that's an argument is compared by its name, so that the name survives in the output: given `type UserId = string`, `Box<UserId>` isn't equal to `Box<string>`.

### Names
Names depend only on the application. They spell out its arguments, as in `Page_of_User_and_integer`.
- From the last argument back, each is left out while it equals its default, whether you wrote it or not, and at any depth. So `Page<User>` and `Page<User, string>` are both `Page_of_User`. With no argument left, the name is the definition's, even if that clashes with an application's. Messages and an instance's `application` still show every argument.
- If the words would be ambiguous or longer than 80 characters, as with a record for an argument, they end with a hash of the whole application, so `Page<{ id: string }>` is `Page_of_record_id_052e17fc510e3b04`. To get a better name, define the argument.
- If leaving defaults out gives two applications the same words, each `and` goes to the innermost application that can take it. Given `type Result<T, E = Error>`, `Result_of_Page_of_User_and_integer` is `Result<Page<User, integer>>`, and `Result<Page<User>, integer>` has a hash after those words. To give that one a plain name, define its inner argument: with `type Users = Page<User>`, `Result<Users, integer>` is `Result_of_Users_and_integer`.

### Requirements
Requirements are schemas, and an argument meets one if its values are all values of it. So `User` meets `{ id: string }`, and `1 | 2` meets `number`.
- A record may have fields that it doesn't list, with any value. So `{ id: string }` doesn't meet `{ age?: integer }` or `map<string>`.
- Each member of a union has to fit one member of the requirement by itself. So `{ a: 1 | 2 }` doesn't meet `{ a: 1 } | { a: 2 }`, though that has all its values. Trying each combination of a record's fields could take exponential time.
- A definition that passes its parameter on has to require enough of it, so that a fault is reported where it was made. If `Page` requires an id, `type Feed<T> = Page<T>` is refused, even if `Feed` is only ever given things that have one.

### Recursion
Recursion is refused if a parameter comes back to itself wrapped in a list, a map, a record or an application. Trees, swapped arguments and `A<T | null>` are all finite, and accepted. Recursion also has to pass through a list, a map or a record, since `type A = A` describes nothing.

### Built records
Built records are those with spreads or removals, which in a `Schema` are `:built(entries)`. Their entries apply from left to right, and a field whose name is already there replaces the earlier one whole, and takes its place. The result is a plain record, with the name, the output and the requirements of the same record written out. What's only spread, removed or replaced isn't in the output, but its uses are checked.
- What's spread has to lead to a record, through any aliases. A parameter can be spread if its requirement could be, and then its argument or default has to lead to a record too.
- A field that's removed has to be there. A parameter's is only if its requirement lists it without `?`.
- Removing a field doesn't forbid it, since a record may have fields that it doesn't list. The JSON Schema of `{ ...User, -password }` accepts a value with any `password`.
- Inside a definition, a spread parameter may bring any other field. So given `T: {}`, `{ ...T, id: string }` meets `{ id: string }`, and `{ id: string, ...T }` doesn't.
- Spreading a definition needs every spread in its body, so that can't lead back to it. A field can still name it, as in `type Node = { kids: list<Stored<Node>> }`. For growth, a parameter that's spread is wrapped.
- A default's spreads count in each body that fills it in. So given `type Change<T: {}, Body = { ...?T }>`, `User` can't have a field that's a `Change<User>`, though it can if the default is `Patch<T>`. A cycle through one is a `spread_cycle_in_defaults`, which has the definition and the parameter of each such default.

A record that can't be built is refused with one of these faults.

| Fault | Example |
|-|-|
| `not_a_record` | `in X: map<string> can't be spread, since it isn't a record` |
| `nothing_to_remove` | `in Z: the field secrte can't be removed, since it isn't there` |
| `spread_cycle` | `in A: spreads need each other forever: A -> B -> A` |
| `spread_cycle_in_defaults` | `in User: spreads need each other forever: User -> User, through a spread in the default of Change.Body` |

## Limits
**Depth.** A schema can be nested at most 500 levels deep, and each spread in a chain counts as a level. The limit is the same natively, in JavaScript and in Wasm. The deepest inputs take most of Wasm's default stack, so there, don't call the package from deep in a recursion of your own.

**Input that you don't trust.** A finite expansion can still be exponentially large, and there's no limit on the work by default. To set one, pass `max_steps` to `check`, `expand` or `expand_text`. A step is about one part of a schema, or 64 bytes of a name or a string, each time that it's handled. A million steps allow some tens of thousands of small definitions.

**Long chains of spreads.** Each field that a spread copies takes a few steps. A chain of 200 definitions that each add a field to the last copies 20,000 fields. If they also pass a parameter along, each is built from the start, which takes several million steps and up to a second.

**Large unions.** A requirement that's a large union is quick to meet with its own members, however they're grouped. It's also quick if its records each have a different value for one *tag*, and the argument has that tag too. A tag is a required field that's one string, number or boolean, directly or through aliases, as in `kind: "created"`. Any other record, list or map is compared with each such member of the union, so 300 records against 300 others take over a million steps. Two records whose tags differ are compared no further, so checking one version of a tagged API against another takes steps in proportion to its size.

## What's proved
The proofs are about calls that return. They don't say that a valid input is accepted, or that a call ends or never panics. They stop at the `Expansion`, so its text and its JSON Schema are only tested.

- **No definition is missing or unused.** Whenever `expand` or `expand_text` succeeds, every reference names a definition in the output, every definition is reached from a root, and there are as many roots as you gave. That each root and definition says what you wrote is only tested, and so is their order.
- **Equal applications share a definition, and different ones never share a name.** Schemas are first put in a standard form, with defaults filled in, records built, and fields and members sorted. That step is only tested. It's proved that schemas are then stored as one exactly when their forms are the same. It's also proved that a name is given to just one stored application, is refused only if it's in use, and has one definition in the output. Spelling the names, keeping them the same from one call to the next, and putting each definition under the right one are only tested.
- **Recursion that grows is found.** Given a list of where each parameter is passed on, the search misses no cycle that wraps one. This relies on a check, on every call, of the graph library's answer. Making that list is only tested. So is that a reported cycle is real, and that expansion ends if there's none.
- **In a built record, a field replaces an earlier one with its name, and a removal drops it.** This is proved of the table that collects the fields: a new field is given the last place, a replacement keeps the old one's place, no other field changes, and just the remaining fields come out. Which fields a spread puts in the table, and the order that they come out in, are only tested. A built record that's an argument, as in `Page<{ ...User, -password }>`, doesn't use that table, and is only tested.

No parameter, spread or removal can remain in the output: its types have no way to hold one, and a reference always names a definition.

## What's checked on every call
The requirements of each definition in the output are checked again, with its real arguments. That check's own rules are only tested.

## What's only tested
Everything else is only tested, mostly on thousands of random sets of definitions.

- **Expansion, names, requirements and built records** are compared with slow, plain models, which share no code with the package. Random values of each accepted argument also have to be values of its requirement.
- **Reading text** is tested with random layouts, line ends and typos.
- **The JSON Schema** has to accept just the random values that the written schemas do, by a small validator of our own. A built record's JSON Schema is only tested by examples.
- **Messages** are mostly tested by examples, as is where each refusal is reported, and growth through a spread.
- **`max_steps`** has to stop or finish about 175 hostile inputs within seconds. Nothing proves that every kind of work is counted, and memory has only been measured by hand.
- **Depth** is tested near the limit and past it, and JavaScript and Wasm have to give the native answers.
- **Size** is tested on inputs of up to 150,000 definitions, which each take a second or two.

`stet test` runs the tests, which are mostly in tests/. `stet test --scripts` also runs the programs in test/, which try the hostile, deep and large inputs. AGENTS.md has a map of the code and the tests.
