// Counts work against the caller's `max_steps`.
//
// Anything that can be done more than once for the same piece of the input has to be paid for, in
// proportion to its size. An argument is such a piece, since it's handled wherever it's used.
//
// Work whose result is remembered has to be paid for too, before it can fail. A failure isn't
// remembered, and a default that's too deep to fill in is tried again for each use.

import ./concrete { Concrete }
import ./problems { Fault }
import ./syntax { Schema }

// Copying or hashing this much text costs no more than handling one part of a schema.
const bytes_per_step = 64

pub type Budget { limit: Int?, steps: Int }

pub fn Budget.new(limit: Int?) -> Budget { Budget { limit, steps: 0 } }

pub fn Budget.spend(edit self, steps: Int) fails Fault {
  @steps += steps
  if @limit is some(limit) and @steps > limit { fail Fault.too_many_steps(limit) }
}

// Pays for a name or a string. A short one is free.
pub fn Budget.spend_on(edit self, text: Str) fails Fault { @spend(text.size / bytes_per_step) }

// Pays for one part of a schema and the text in it, but not for the parts inside it.
pub fn Budget.spend_on_part(edit self, schema: Schema) fails Fault {
  @spend(1)
  match schema {
    :literal(:string(text)) | :named(text, _) => @spend_on(text)
    :record(fields) => for field in fields { @spend_on(field.name) }
    :built(entries) => for entry in entries {
      @spend(1)
      match entry {
        :field(field) => @spend_on(field.name)
        :removal(name) => @spend_on(name)
        :spread(_) | :optional_spread(_) => {}
      }
    }
    :primitive(_) | :literal(_) | :list(_) | :map(_) | :union(_) => {}
  }
}

// Pays for every part of a concrete schema, and the text in them.
pub fn Budget.spend_on_whole(edit self, schema: Concrete) fails Fault {
  @spend(1)
  match schema {
    :primitive(_) | :literal(:boolean(_) | :integer(_)) => {}
    :literal(:string(text)) | :reference(text) => @spend_on(text)
    :list(inner) | :map(inner) => @spend_on_whole(inner)
    :record(fields) => for field in fields {
      @spend_on(field.name)
      @spend_on_whole(field.schema)
    }
    :union(members) => for member in members { @spend_on_whole(member) }
  }
}
