// A record of the ids that an IdMap has given out.
//
// idmap promises never to give out an id twice, but has no claim that says so, and a proof can't
// name what it remembers of a vacant slot. So each new id is checked against this record. An id is
// a slot and a generation. Slots are opened in order, and a slot's generations only go up, so one
// number a slot is enough.

import idmap { Id }

pub type IssuedIds<T> { last_generations: List<u32> = [] }

pub fn IssuedIds.new<T>() -> IssuedIds<T> { IssuedIds {} }

// Records a new id, and panics if it has been given out before.
pub fn IssuedIds.add(edit self, id: Id<T>) {
  claim not (old self).has(id) and @has(id)
  claim every other: Id<T> {
    if (old self).has(other) { @has(other) }
  }

  (slot, generation) = id.stand_in()
  if @last_generations.get(slot) is some(last) and generation <= last {
    panic("idmap never gives out an id twice")
  }

  @last_generations.grow_to(Int(slot) + 1, 0)
  @last_generations[slot] = generation
}

// True of every id that has been added, and of those that idmap would have given before it.
pub spec fn IssuedIds.has(self, id: Id<T>) -> Bool {
  (slot, generation) = id.stand_in()
  @last_generations.get(slot) is some(last) and generation <= last
}
