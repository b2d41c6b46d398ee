# schemas

Expands schemas with type parameters, such as a page of anything, into concrete named definitions.
