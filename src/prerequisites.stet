// Works out what's left of a tour's lessons once some are withheld.
import graph
import ./features { Id }

// Each lesson that she needs, and its prerequisites. She doesn't need one that isn't a key.
pub type Needs = Map<Id, List<Id>>

pub spec fn links(map: Map<Id, List<Id>>, from: Id, to: Id) -> Bool {
  map.get(from) is some(ids) and ids.has(to)
}

// Returns the goals that she needs and that don't build on a withheld lesson, with the
// prerequisites that she needs for them. One that was only there for another goal drops out too.
pub fn teachable(goals: [Id], needs: Needs, withheld: [Id]) -> Set<Id> {
  claim every id in result { needs.has(id) and not withheld.has(id) }
  claim every id: Id, needed: Id {
    if result.has(id) and links(needs, id, needed) and needs.has(needed) { result.has(needed) }
  }

  claim result.is_empty() or any id in goals { result.has(id) }

  dependents = reversed(needs)
  blocked = graph.reachable(withheld, id => dependents.get(id) else [])
  prove every id: Id, needed: Id {
    if blocked.has(needed) and links(dependents, needed, id) { blocked.has(id) }
  }

  found = graph.reachable(
    goals.filter(id => needs.has(id) and not blocked.has(id)),
    id => (needs.get(id) else []).filter(needed => needs.has(needed) and not blocked.has(needed)),
  )
  prove every id in found { needs.has(id) and not blocked.has(id) }
  prove every id: Id, needed: Id {
    if found.has(id) and links(needs, id, needed) { not blocked.has(needed) }
  }

  prove if not found.is_empty() { goals.has(found.keys()[0]) }
  found
}

fn reversed(needs: Needs) -> Map<Id, List<Id>> {
  claim every id: Id, needed: Id {
    if links(needs, id, needed) { links(result, needed, id) }
  }

  var dependents = Map<Id, List<Id>>()
  for id, prerequisites in needs {
    invariant every done: Id, needed: Id {
      if links(needs, done, needed) and not _rest.has(done) { links(dependents, needed, done) }
    }

    spec before = dependents
    for index, needed in prerequisites {
      invariant every from: Id, to: Id {
        if links(before, from, to) { links(dependents, from, to) }
      }

      invariant every done in prerequisites[..index] { links(dependents, done, id) }

      dependents.get_or_insert(needed, []).push(id)
    }
  }

  dependents
}
