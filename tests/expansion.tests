// Which definitions are in the output, and what each contains.

import ../schemas { Problem, expand_text }
import ./support/results { output }

const source = `
  type User = { name: string, id: Id<User>, team?: Id<Team> }
  type Team = { id: Id<Team> }
  type Error = { message: string }
  type Id<Of> = string
  type Box<T> = { item: T }
  type Maybe<T> = T | null
  type Page<T: { id: string }, Cursor = string> = { items: list<T>, next?: Cursor }
  type Result<T, E = Error> = { ok: true, value: T } | { ok: false, error: E }
  type Tree<T> = { value: T, children: list<Tree<T>> }
  type Swap<A, B> = { head: A, tail?: Swap<B, A> }
  type Loose<T> = { item: T, next?: Loose<T | null> }
  type Box_of_null = "written by hand"
  `

test "the output has what the roots reach, and not an argument that's never used" {
  expect output(source, ["Result<Page<User>>"]) == `
    type Error = { message: string }
    type Id_of_Team = string
    type Id_of_User = string
    type Page_of_User = { items: list<User>, next?: string }
    type Result_of_Page_of_User = { ok: true, value: Page_of_User } | { ok: false, error: Error }
    type User = { name: string, id: Id_of_User, team?: Id_of_Team }
    `
  expect output(source, []) == ""
}

test "a root can be any schema, and an instance says where it came from" {
  expansion = expand_text(source, ["list<Page<Team>>", "Error", "null"])
  expect expansion.roots
    == [:list(:reference("Page_of_Team")), :reference("Error"), :primitive(:null)]

  page = expansion.definitions["Page_of_Team"]
  expect page.template == "Page" and page.application == "Page<Team, string>"
}

test "recursion refers back to the same definitions" {
  expect output(source, ["Tree<1>"]) == `type Tree_of_1 = { value: 1, children: list<Tree_of_1> }`
  expect output(source, ["Swap<1, 2>"]) == `
    type Swap_of_1_and_2 = { head: 1, tail?: Swap_of_2_and_1 }
    type Swap_of_2_and_1 = { head: 2, tail?: Swap_of_1_and_2 }
    `
  expect output(source, ["Loose<1>"]) == `
    type Loose_of_1 = { item: 1, next?: Loose_of_1_or_null }
    type Loose_of_1_or_null = { item: 1 | null, next?: Loose_of_1_or_null }
    `
}

test "equal applications share one definition, whichever comes first" {
  (first, second) = each(
    (`Result<null>`, `Result<null, Error>`),
    (`Box<{ a: 1, b: 2 }>`, `Box<{ b: 2, a: 1 }>`),
    (`Box<string | null>`, `Box<null | string | null>`),
  )

  both = expand_text(source, [first, second])
  expect both.roots[0] == both.roots[1]
  expect both.text() == output(source, [first]) and both.text() == output(source, [second])
}

test "a union is flattened once its arguments are in place" {
  expect output(source, ["Maybe<null | string>"]) == "type Maybe_of_null_or_string = null | string"
  expect output(source, ["Maybe<null>"]) == "type Maybe_of_null = null"
}

test "a root's names, arguments and requirements are checked as a definition's are" {
  expect output(source, ["User", "Page<Error>"])
    == `in root 2: Page<Error, string> requires T: { id: string }, but T.id is missing`
  expect output(source, ["Id<Page<Error>>"]).ends_with("T.id is missing")
  expect output(source, ["Box<T>"]) == "in root 1: T isn't defined"
  expect output(source, ["Box"]) == "in root 1: Box takes 1 argument, but is given 0"
}

test "a name that was written by hand is never shared with an application" {
  expect output(source, ["Box<null>", "Box_of_null"])
    == "in root 2: Box<null> and Box_of_null would both be named Box_of_null"
  expect output(source, ["Box_of_null"]) == `type Box_of_null = "written by hand"`
}

test "an argument whose name copies a hash is refused, and doesn't share that name" {
  copied = "record_id_name_82f5afb5d0900bcd"
  definitions = "type A = null type Box<T> = null type {copied} = null"
  expect expand_text(definitions, [
    `Box<{ name?: string, id: A }>`,
    "Box<{copied}>",
  ]) fails Problem { fault: :name_clash(_), .. }
}

test "growth is refused even if no root reaches it" {
  expect expand_text("type A = null type B<T> = list<B<list<T>>>", ["A"]) fails Problem {
    fault: :endless_growth(_),
    ..,
  }
}

test "applications that are built from confusable words all get names of their own" {
  names = ["a", "a_", "_a", "_", "of", "a_and_a", "a_or_a", "list_of_a", "literal_a", "record_a"]
  var words = names.map(name => Text(name)) + names.map(name => "\"{name}\"")
  words.append([`""`, `1`, `"1"`, `list<a>`, `{ a: a }`, `a | _`, `list<a | _>`, `list<a> | _`])
  var roots = List<Text>()
  for first in words {
    for second in words {
      roots.append(["Two<{first}, {second}>", "Two<Two<a, {first}>, {second}>"])
      roots.append(["Two<{first}, Two<{second}, a>>", "Two_of_Two<{first}, {second}>"])
    }
  }

  definitions = names.map(name => "type {name} = null ").join("")
    + "type Two<A, B> = null type Two_of_Two<A, B> = null"
  expect expand_text(definitions, roots.map(root => root[..])).definitions.size == roots.size
}

const page_of_users = `type Page<T> = { items: list<T> } type User = { id: string }`

test "an alias stays in the output, as a reference" {
  expect expand_text("{page_of_users} type Users = Page<User>", ["Users"]).text() == `
    type Page_of_User = { items: list<User> }
    type User = { id: string }
    type Users = Page_of_User
    `
}

test "an alias that has its own application's name is refused only once a root reaches it" {
  definitions = "{page_of_users} type Page_of_User = Page<User>"
  expect output(definitions, ["Page_of_User"])
    == "in Page_of_User: Page_of_User and Page<User> would both be named Page_of_User"
  expect expand_text(definitions, []) succeeds
}

test "a literal is one member of a union, however it's spelled" {
  expect expand_text(`type A = 007 | 7 | -0 | 0 | "\u0061" | "a"`, ["A"]).text()
    == `type A = 7 | 0 | "a"`
}

test "the first example in README.md gives what it shows" {
  api = `
    type Page<T: { id: string }, Cursor = string> = { items: list<T>, next?: Cursor }
    type Tree<T> = { value: T, children: list<Tree<T>> }
    type User = { id: string, role: "admin" | "member" }
    `
  expect output(api, ["Tree<Page<User>>"]) == `
    type Page_of_User = { items: list<User>, next?: string }
    type Tree_of_Page_of_User = { value: Page_of_User, children: list<Tree_of_Page_of_User> }
    type User = { id: string, role: "admin" | "member" }
    `
  expect output(api, [`Page<{ name: string }>`])
    == `in root 1: Page<{ name: string }, string> requires T: { id: string }, but T.id is missing`
}
