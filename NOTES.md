# Notes

## Open questions
SPEC.md is a short brief. These are the answers that the package gives until the owner chooses others.

- **Is `Page<UserId>` equal to `Page<string>`, given `type UserId = string`?** No. An argument that has a name is compared by that name, so that the name survives in the output.
- **Is a fault refused if no root reaches it?** Yes. Every definition is checked, so whether a set of definitions is valid doesn't depend on the roots.
- **Is `type Feed<T> = Page<T>` valid, if `Page` requires an id and `Feed` is only ever given things that have one?** No. `Feed` has to state the requirement too, so that a fault is reported where it was made.
- **What if somebody defines `Page_of_User` by hand, and `Page<User>` is in the same output?** The expansion is refused. Renaming either would make a name depend on the roots.
- **Does growth count inside an argument that's never used,** as in `type A<T> = Id<A<list<T>>>` with `type Id<T> = string`? Yes, it's refused, because checking a requirement may have to look inside that argument.

## Rules that must always hold
1. Equal applications share one definition.
2. Different applications never share a name.
3. An application's name and definition don't change when I add, remove or reorder other definitions or roots.
4. Ordinary recursion is accepted. Recursion that grows forever is refused before anything is expanded, and I'm shown the cycle responsible.
5. No parameter remains in the output.
6. Every argument meets its requirements.
7. The output has exactly the definitions that my roots reach, and each means what I wrote.
