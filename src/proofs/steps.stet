// Why the steps in steps.stet do what they say.
part of steps

spec fn Draft.follows(self, object: Endangered, nodes: [Node]) -> Bool {
  has_copies_after(@steps, object, @fragments) and have_free_nodes(@steps, object, nodes)
}

spec fn Draft.is_sound(self, object: Endangered, nodes: [Node]) -> Bool {
  is_rebuildable(object)
    and withstands(@survives, @steps, object, nodes)
    and keep_their_word(@steps, object, nodes)
    and every step in @steps { has_sources(step, object) }
}

spec fn Draft.keeps(self, first: [Step]) -> Bool {
  first.size <= @kept <= @steps.size and @steps[..first.size] == first
}

spec fn has_copies_after(steps: [Step], object: Endangered, fragments: [Copies]) -> Bool {
  fragments.size == object.fragments.size and every index, copies in fragments {
    copies.unknown == object.fragments[index].unknown and every id: NodeId {
      copies.counted.has(id) == (object.counts(index, id) or adds(steps, index, id))
    }
  }
}

// The search is given the racks of just the counted copies, old and new.
proof fn racks_are_counted(
  racks: [List<Size>],
  fragments: [Copies],
  steps: [Step],
  object: Endangered,
  nodes: [Node],
) {
  require has_copies_after(steps, object, fragments), racks.size == fragments.size
  require every index, copies in fragments {
    every outage: Outage {
      is_destroyed(racks[index], outage)
        == every id, node in nodes { not copies.counted.has(id) or outage.racks.has(node.rack) }
    }
  }

  claim every outage: Outage {
    fragments_left(racks, outage) == left_after(steps, object, nodes, outage)
  }
}

// What `plan_steps` supposes is true of every object that was assessed, although some of the
// `nodes` may have gone silent by the end of the merge. Its counted copies are those that
// `survives` counts.
pub proof fn assessed_objects_are_ranked_safely(
  object: Endangered,
  entry: Entry,
  sightings: [Sighting],
  nodes: [Node],
  final_nodes: [Node],
  timing: Timing,
) {
  require object == Endangered(object.name, entry, assess(entry, sightings, nodes, timing))
  require final_nodes.size == nodes.size,
    every id, node in nodes { final_nodes[id].rack == node.rack }
  claim object.needed == entry.needed and object.generation == entry.generation
  claim every index in 0..entry.fragments.size {
    every id: NodeId {
      object.counts(index, id) == health.is_counted(entry, sightings, nodes, timing, index, id)
    }
  }

  claim every index, copies in object.fragments {
    every id: NodeId {
      (copies.counted.has(id) or copies.unknown.has(id))
        == health.may_exist(entry, sightings, nodes, timing, index, id)
    }
  }

  claim object.rank == assess(entry, sightings, nodes, timing).rank
  claim object.may_be_overwritten == health.has_newer_write(entry, sightings, timing)
  claim is_ranked_safely(object, final_nodes)

  prove object.fragments.size == entry.fragments.size
  prove every index in 0..entry.fragments.size {
    every id: NodeId {
      object.counts(index, id) == health.is_counted(entry, sightings, nodes, timing, index, id)
    }
  }

  prove every outage: Outage {
    left_after([], object, final_nodes, outage)
      == repairs.surely_left(entry, sightings, nodes, timing, outage)
  }
}
