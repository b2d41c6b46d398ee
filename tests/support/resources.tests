// The definitions that the tests of built records share.
pub const resources = `
  type Stored<T: {}> = { ...T, id: string, created: string }
  type New<T: { id: string }> = { ...T, -id }
  type Patch<T: {}> = { ...?T }
  type Page<T: { id: string }> = { items: list<T> }
  type Secret = { hash: string }
  type User = { name: string, id: string, secret: Secret, age?: integer }
  `
