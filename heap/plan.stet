// What the heap is meant to hold: the objects that can be used, and which words each one has.
//
// It exists only in proofs, which show that the headers and bitmaps agree with it. An object leaves
// the plan when marking ends without it, though the sweep gets to its words later.
import ./marks { Marks }
import ./space { header_words }

const nobody = -1

pub spec data Shape { links: Int = 0, data: Int = 0, serial: Int = 0 }

pub spec type Plan {
  // For each word, the address of the object that it belongs to.
  owners: List<Int>,
  // For each address, the newest object to have begun there, even if it has been freed.
  shapes: SpecMap<Int, Shape>,
}

pub spec fn Plan.size(self) -> Int { @owners.size }

pub spec fn Plan.owner(self, word: Int) -> Int {
  opaque
  @owners.get(word) else nobody
}

pub spec fn Plan.shape(self, address: Int) -> Shape {
  opaque
  @shapes.get(address) else Shape {}
}

pub spec fn Plan.is_taken(self, word: Int) -> Bool { @owner(word) >= 0 }

pub spec fn Plan.is_object(self, address: Int) -> Bool {
  address >= 0 and @owner(address) == address
}

pub spec fn Plan.links_end(self, object: Int) -> Int {
  object + header_words + @shape(object).links
}

pub spec fn Plan.end(self, object: Int) -> Int { @links_end(object) + @shape(object).data }

pub spec fn Plan.is_link(self, word: Int) -> Bool {
  @is_taken(word) and @owner(word) + header_words <= word < @links_end(@owner(word))
}

pub spec fn Plan.is_data(self, word: Int) -> Bool {
  @is_taken(word) and word >= @links_end(@owner(word))
}

pub spec fn Plan.has(self, address: Int, serial: Int) -> Bool {
  @is_object(address) and @shape(address).serial == serial
}

// There are no marks on free words. A mark is for two words, and the second is always its object's.
pub spec fn Plan.covers(self, marks: Marks) -> Bool {
  opaque
  every word: Int {
    if marks.is_set(word) { @is_taken(word - word % 2 + 1) }
  }
}

// Each object has one run of words to itself.
pub spec fn Plan.is_valid(self) -> Bool {
  opaque
  (every word: Int {
    if @is_taken(word) {
      @is_object(@owner(word)) and @owner(word) <= word < @end(@owner(word))
    }
  })
    and every object: Int {
      if @is_object(object) {
        @shape(object).links >= 0
          and @shape(object).data >= 0
          and @end(object) <= @size()
          and every word in object..@end(object) { @owner(word) == object }
      }
    }
}

pub spec fn Plan.empty(size: Size) -> Plan {
  opaque

  claim result.size() == size
  claim every word: Int { not result.is_taken(word) and result.shape(word).serial == 0 }

  Plan { owners: range_list(0, size).map(_ => nobody), shapes: SpecMap<Int, Shape>() }
}

// The words that it takes have to be free, or the plan won't be valid.
pub spec fn Plan.with_object(self, address: Size, shape: Shape) -> Plan {
  opaque
  spec end = address + header_words + shape.links + shape.data

  claim result.size() == @size()
  claim every word: Int {
    result.owner(word) == if address <= word < min(end, @size()) { address } else { @owner(word) }
  }

  claim every at: Int {
    result.shape(at) == if at == address { shape } else { @shape(at) }
  }

  words = header_words + shape.links + shape.data
  Plan {
    owners: range_list(0, @size())
      .map(word => if 0 <= word - address < words { address } else { @owner(word) }),
    shapes: @shapes.with_entry(address, shape),
  }
}

// Leaves out each object whose address isn't chosen.
pub spec fn Plan.with_only(self, chosen: [Bool]) -> Plan {
  opaque

  claim result.size() == @size()
  claim every word: Int {
    result.owner(word) == if is_chosen(chosen, @owner(word)) { @owner(word) } else { nobody }
  }

  claim every at: Int { result.shape(at) == @shape(at) }

  Plan {
    owners: @owners.map(owner => if is_chosen(chosen, owner) { owner } else { nobody }),
    shapes: @shapes,
  }
}

pub spec fn is_chosen(chosen: [Bool], address: Int) -> Bool { chosen.get(address) else false }

// How many of the words before `end` don't belong to a chosen object.
pub spec fn Plan.words_left_out(self, chosen: [Bool], end: Int) -> Int {
  opaque

  claim 0 <= result <= max(end, 0)

  if end <= 0 { return 0 }
  @words_left_out(chosen, end - 1) + Int(not is_chosen(chosen, @owner(end - 1)))
}

// If no word stops being a chosen object's, the count falls by any run of words that start to be.
pub proof fn choosing_more(
  before: Plan,
  chosen_before: [Bool],
  plan: Plan,
  chosen: [Bool],
  from: Int,
  to: Int,
  end: Int,
) {
  require every word in 0..end {
    if is_chosen(chosen_before, before.owner(word)) { is_chosen(chosen, plan.owner(word)) }
  }

  require every word in from..to {
    not is_chosen(chosen_before, before.owner(word)) and is_chosen(chosen, plan.owner(word))
  }

  claim plan.words_left_out(chosen, end) + max(min(to, end) - max(from, 0), 0)
    <= before.words_left_out(chosen_before, end)

  if end > 0 {
    choosing_more(before, chosen_before, plan, chosen, from, to, end - 1)
  }
}

pub proof fn adding_keeps_valid(plan: Plan, address: Size, shape: Shape) {
  spec end = address + header_words + shape.links + shape.data

  require plan.is_valid(), shape.links >= 0, shape.data >= 0, end <= plan.size()
  require every word in address..end { not plan.is_taken(word) }

  claim plan.with_object(address, shape).is_valid()
}

pub proof fn removing_keeps_valid(plan: Plan, chosen: [Bool]) {
  require plan.is_valid()
  claim plan.with_only(chosen).is_valid()
}

// No other object shares an object's mark.
pub proof fn marking_one(plan: Plan, object: u32) {
  require plan.is_valid(), plan.is_object(object)
  claim plan.is_taken(object - object % 2 + 1)
  claim every other: Int {
    if plan.is_object(other) and other / 2 == object / 2 { other == object }
  }
}
