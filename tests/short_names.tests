// Names leave out the arguments that equal their defaults.

import ../schemas { Problem, expand_text, to_json_schema }
import ./support/pieces { near_limit, nested, nesting_limit, repeated, too_deep }
import ./support/results { output }

const shared = `
  type Page<T: { id: string }, Cursor = string> = { items: list<T>, next?: Cursor }
  type Result<T, E = Problem> = { value: T } | { error: E }
  type Problem = { code: string }
  type User = { id: string }
  `

const box = `type Box<T = string> = { value: T }`

fn names(source: Str, roots: [Str]) -> List<Text> {
  expand_text("{shared} {source}", roots).roots.map(root => "{root}")
}

test "a default is left out of a name, whether it's written or filled in" {
  roots: List<Str> = ["Page<User>", "Page<User, string>"]
  expect names("", roots) == ["Page_of_User", "Page_of_User"]
  expect output(shared, roots) == `
    type Page_of_User = { items: list<User>, next?: string }
    type User = { id: string }
    `
}

test "descriptions and messages show the arguments that a name leaves out" {
  instance = expand_text(shared, ["Page<User>"]).definitions["Page_of_User"]
  expect instance.application == "Page<User, string>"
  expect output(shared, ["Page<Problem>"])
    == `in root 1: Page<Problem, string> requires T: { id: string }, but T.id is missing`
}

test "an argument that isn't the default stays in the name, even if it's an alias of it" {
  expect names("type Token = string", ["Page<User, integer>", "Page<User, Token>"])
    == ["Page_of_User_and_integer", "Page_of_User_and_Token"]
}

test "defaults are left out inside arguments, and in JSON Schema" {
  expect output(shared, ["Result<Page<User>>"]) == `
    type Page_of_User = { items: list<User>, next?: string }
    type Problem = { code: string }
    type Result_of_Page_of_User = { value: Page_of_User } | { error: Problem }
    type User = { id: string }
    `
  document = to_json_schema(expand_text(shared, ["Result<Page<User>>"])).json()
  expect document.contains(`{"$ref":"#/$defs/Page_of_User"}`)
  expect names("", ["Result<list<Page<User, string>>, Problem>"])
    == ["Result_of_list_of_Page_of_User"]
}

test "only the last arguments are left out of a name" {
  feed =
    `type Feed<T, Cursor = string, Size = integer> = { items: list<T>, next: Cursor, size: Size }`
  expect names(feed, ["Feed<User>", "Feed<User, null, integer>", "Feed<User, string, 10>"])
    == ["Feed_of_User", "Feed_of_User_and_null", "Feed_of_User_and_string_and_10"]
}

test "if every argument is left out, the name is the definition's" {
  expect names(box, ["Box", "Box<string>", "Box<null>", "Result<Box>"])
    == ["Box", "Box", "Box_of_null", "Result_of_Box"]
  expect output(shared + box, ["Box"]) == `type Box = { value: string }`
  expect names(box, ["Result<null | Box>"]) == ["Result_of_Box_or_null"]
  odd = each("Terms_of_Use", "x".repeat(100))
  expect names("type {odd}<T = 1> = T", [odd]) == [odd]
}

test "an argument is compared with its default as applications are" {
  change = `type Change<T: {}, Body = { ...?T }> = { before: T, patch: Body }`
  expect output(shared + change, ["Change<User>", `Change<User, { id?: string }>`]) == `
    type Change_of_User = { before: User, patch: { id?: string } }
    type User = { id: string }
    `
  flag = `type Flag<T, V = true | null> = { on: T, value: V }`
  expect names(flag, ["Flag<User, null | true>"]) == ["Flag_of_User"]
}

test "a name's hash covers the defaults that are left out, but its length doesn't count them" {
  expect names("", [`Page<{ id: string }>`, "Result<Result<Result<Result<Page<User>>>>>"]) == [
    "Page_of_record_id_052e17fc510e3b04", "Result_of_Result_of_Result_of_Result_of_Page_of_User",
  ]
  longest = "x".repeat(80 - "Result_of_".size)
  expect names("type {longest} = 1", ["Result<{longest}>"]) == ["Result_of_{longest}"]
}

test "of two applications with the same words, the one whose inner application has them is plain" {
  roots: List<Str> = ["Result<Page<User, integer>>", "Result<Page<User>, integer>"]
  expected: List<Text> = [
    "Result_of_Page_of_User_and_integer", "Result_of_Page_of_User_and_integer_1d632e256a806c72",
  ]
  expect names("", roots) == expected
  expect roots.flat_map(root => names("", [root])) == expected
}

test "defining an inner argument gives a plain name to an application that would have a hash" {
  expect names("type Users = Page<User>", ["Result<Users, integer>"])
    == ["Result_of_Users_and_integer"]
}

test "words that only one application has need no hash" {
  pair = `type Pair<A, B> = null`
  expect names(pair, ["Pair<Page<User>, integer>", "Pair<Page<User>, Page<User>>"])
    == ["Pair_of_Page_of_User_and_integer", "Pair_of_Page_of_User_and_Page_of_User"]
  expect names("", ["Result<Page<User>, string>"]) == ["Result_of_Page_of_User_and_string"]
  expect names(box, ["Result<Box, integer>"]) == ["Result_of_Box_and_integer"]
}

test "a short name is never shared with a definition's own" {
  expect output("{shared} type Page_of_User = 1", ["Page<User>", "Page_of_User"])
    == "in root 2: Page<User, string> and Page_of_User would both be named Page_of_User"
  expect output("{shared} type Page_of_User<T = 1> = T", ["Page<User>", "Page_of_User"])
    == "in root 2: Page<User, string> and Page_of_User<1> would both be named Page_of_User"
}

test "a large default costs little where something plainly different is given" {
  fields = repeated("fHERE: HERE,", 1000)
  members = repeated("| HERE", 1000)
  default = each("\{ {fields} }", "\{ t: T, {fields} }", "\{ ...T, {fields} }", "T {members}")
  roots = List.filled_by(500, n => "N<\{ a: {n} }, null>")
  source = "type N<T: \{}, U = {default}> = null"
  expect expand_text(source, roots.map(root => root[..]), 100_000).definitions.size == 500
}

test "an argument can be given in place of a default that would be too deep" {
  deep = nested("list<_>", "1", nesting_limit - 2)
  source = `type Inner<T, U = list<list<T>>> = 1 type N<T, U = list<Inner<T>>> = 1`
  expect output(shared + source, ["N<{deep}>"]).ends_with(too_deep)
  found = names(source, ["N<{deep}, list<1>>", "N<1>"])
  expect found[0].starts_with("N_of_list_of_") and found[1] == "N_of_1"
}

test "a deep default is left out of a name that's deep in a body" {
  default = nested(`{ a: _ }`, `{ ...{ b: T } }`, near_limit)
  source = "type N<T, U = {default}> = 1 type W<T> = {nested(`{ a: _ }`, "T", near_limit)}"
  expect output(shared + source, ["W<N<2>>"])
    == "type N_of_2 = 1\ntype W_of_N_of_2 = {nested(`{ a: _ }`, "N_of_2", near_limit)}"
}

test "a name has a hash even if the application that has its words would be refused" {
  source = shared.replace("Cursor =", "Cursor: string =") + ` type MyError = { m: string }`
  expect expand_text(source, ["Result<Page<User>, MyError>"]).roots
    == [:reference("Result_of_Page_of_User_and_MyError_ac9fc8715fb152c9")]
  expect expand_text(source, ["Result<Page<User, MyError>>"]) fails Problem {
    fault: :unmet_requirement(_),
    ..,
  }
}
