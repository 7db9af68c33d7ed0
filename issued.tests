import idmap { IdMap }

type Step = add | remove(u8)

test "an IdMap never repeats an id, and none is mistaken for a repeat" (steps: List<Step>) {
  var map = IdMap<Int>.new(), issued = IssuedIds<Int>.new(), seen = Set<Id<Int>>()
  for step in steps {
    match step {
      :add => {
        id = map.add(0)
        issued.add(id)
        expect not seen.has(id)
        seen.add(id)
      }
      :remove(n) => if map.size() > 0 { _ = map.remove(map.id_at(n % map.size())) }
    }
  }
}
