// Telling recursion that grows forever from ordinary recursion.

import ../schemas { GrowthStep, Problem, parse }
import ./support/results { problem_in, verdict }

test "ordinary recursion is accepted" {
  source = each(
    `type Tree<T> = { value: T, children: list<Tree<T>> }`,
    `type Even<T> = { next?: Odd<T> } type Odd<T> = { next: Even<T> }`,
    // The arguments only change places.
    `type Swap<A, B> = { a: A, next?: Swap<B, A> }`,
    // The argument is deeper, but only on the first round.
    `type A<T> = { next?: A<list<string>> }`,
    `type A<T, U> = { next?: A<T, list<T>> }`,
    `type A<T, U = list<T>> = { next?: A<T> }`,
    // What's wrapped never comes back.
    `type Box<T> = { item: T } type Tree<T> = Box<Box<list<Tree<T>>>>`,
    // A union stops growing once it has each member.
    `type A<T, U> = { next?: A<T | U | null, T> }`,
    `type A<T, U> = { next?: A<T | list<U>, U> }`,
  )

  expect verdict(source) == "accepted"
}

test "each way of wrapping an argument is growth" {
  argument = each(`list<T>`, `map<T>`, `{ a: T }`, `Box<T>`, `T | list<T>`, `list<T | null>`)
  expect verdict("type Box<T> = list<T> type A<T> = list<A<{argument}>>")
    == "in A: recursion grows forever: A wraps T in A<{argument}>"
}

test "growth is reported with the cycle responsible, and nothing that only leads to it" {
  source = """
    type Start<T> = list<A<map<T>>>
    type A<X> = list<B<null, X>>
    type B<Unused, Y> = list<C<list<Y>> | Start<null>>
    type C<Z> = list<A<Z | null>>
    """

  expected = Problem {
    place: :definition("B"),
    fault: :endless_growth([
      GrowthStep { definition: "B", parameter: "Y", application: "C<list<Y>>", wraps: true },
      GrowthStep { definition: "C", parameter: "Z", application: "A<Z | null>", wraps: false },
      GrowthStep { definition: "A", parameter: "X", application: "B<null, X>", wraps: false },
    ]),
  }

  expect problem_in(parse(source)) == expected
}

test "growth that takes two rounds is found" {
  expect verdict(`type A<T, U> = list<A<U, list<T>>>`)
    == "in A: recursion grows forever: A wraps T in A<U, list<T>>; A passes U in A<U, list<T>>"
}

test "growth is found in a default, and in another application's argument" {
  expect verdict(`type A<T, U = list<T>> = list<A<U>>`)
    == "in A: recursion grows forever: A wraps U in A<U, list<U>>"
  expect verdict(`type B<T, U = A<list<T>>> = list<U> type A<T> = B<T>`)
    == "in A: recursion grows forever: A wraps T in A<list<T>>"
  expect verdict(`type A<T> = list<A<A<T>>>`)
    == "in A: recursion grows forever: A wraps T in A<A<T>>"
  expect verdict(`type Id<T> = string type A<T> = Id<A<list<T>>>`)
    == "in A: recursion grows forever: A wraps T in A<list<T>>"
}
