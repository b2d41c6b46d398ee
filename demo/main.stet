// A program that uses the package. It expands a small API's schemas, and then shows two refusals.

import json
import schemas

const api = `
  type Page<T: { id: string }, Cursor = string> = { items: list<T>, next?: Cursor }
  type Result<T, E = Error> = { value: T } | { error: E }
  type Tree<T> = { value: T, children: list<Tree<T>> }

  type User = { id: string, role: "admin" | "member" }
  type Error = { message: string }
  `

fn show_refusal(source: Str, root: Str) {
  _ = schemas.expand_text(source, [root]) catch problem {
    Console.print("Refused {problem}")
    return
  }
}

fn main() {
  expansion = schemas.expand_text(api, ["Result<Page<User>>", "Tree<User>"])
  Console.print("{expansion}\n")

  tree = schemas.expand_text(api, ["Tree<integer>"])
  Console.print("{json.pretty(schemas.to_json_schema(tree).json())}\n")

  show_refusal(api, "Page<Error>")
  show_refusal(`type Nest<T> = { next?: Step<list<T>> } type Step<U> = Nest<U>`, "Nest<string>")
}
