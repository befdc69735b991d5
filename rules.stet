// The words in which the heap's claims are written. None of this is compiled.

part of nursery

// What holds between any two calls, as long as the heap is only given Refs that it made.
pub spec fn ObjectHeap.is_sound(self) -> Bool {
  @young.has_true_headers()
    and @young.is_clear_ahead()
    and @tenured.space.has_true_headers()
    and @tenured.space.is_blank_from(@tenured.space.top)
    and @tenured.has_true_tables()
    and has_no_dangling_field(@young, @young, @tenured.space)
    and has_no_dangling_field(@tenured.space, @young, @tenured.space)
    and flags_young_fields(@tenured)
    and has_true_list(@tenured)
    and @spare.room == @young.room
    and @batch.fields().is_empty()
    and not @batch.is_full()
}

// Each reference field of a space is none, or points at the start of an object.
spec fn has_no_dangling_field(holder: Space, young: Space, tenured: Space) -> Bool {
  opaque

  every field in 0..holder.top {
    if holder.is_field(field) { is_reference(holder.words[field], young, tenured) }
  }
}

spec fn is_reference(word: Int, young: Space, tenured: Space) -> Bool {
  if word >= first_young {
    young.has_object(word)
  } else {
    word == null or tenured.has_object(word)
  }
}

// Every old field that points at a young object lies on a flagged card.
spec fn flags_young_fields(tenured: OldSpace) -> Bool {
  opaque

  every field in 0..tenured.space.top {
    if tenured.space.is_field(field) and tenured.space.words[field] >= first_young {
      tenured.is_flagged(field)
    }
  }
}

// The listed fields are in rising order. Each still points at a young object, unless a store has
// since set its card's bit.
spec fn has_true_list(tenured: OldSpace) -> Bool {
  opaque

  tenured.listed.is_rising() and every field in tenured.listed.fields() {
    tenured.space.is_field(field)
      and (tenured.space.words[field] >= first_young or tenured.flags.has(field / 64))
  }
}

// The Ref is to an object that's in the heap now.
pub spec fn ObjectHeap.has(self, object: Ref) -> Bool {
  object.address != null and is_reference(object.address, @young, @tenured.space)
}

pub spec fn ObjectHeap.is_stale(self, object: Ref) -> Bool {
  first_young <= object.address < @young.base
}

// This is true of none, and of every Ref that the heap has ever given out.
pub spec fn ObjectHeap.knows(self, target: Ref?) -> Bool {
  if target is some(object) { @has(object) or @is_stale(object) } else { true }
}

// The space that an object is in.
spec fn ObjectHeap.home(self, object: Ref) -> Space {
  if object.is_old() { @tenured.space } else { @young }
}

// One of an object's words, counted from its header.
spec fn ObjectHeap.word(self, object: Ref, offset: Int) -> Int? {
  @home(object).words.get(object.address - @home(object).base + offset)
}

// The heap has gained this object, which is empty, and its other objects are as they were.
spec fn ObjectHeap.has_gained(self, earlier: ObjectHeap, object: Ref, shape: Shape) -> Bool {
  object.address == earlier.home(object).base + earlier.home(object).top
    and if object.is_old() {
      @tenured.space.has_gained_empty(earlier.tenured.space, shape)
        and identical(@young, earlier.young)
    } else {
      @young.has_gained_empty(earlier.young, shape) and identical(@tenured, earlier.tenured)
    }
}

// `data` lends a place, and so can't have claims. These hold of any change to what it lends.
fn write_data(edit heap: ObjectHeap, object: Ref, index: Int, value: Int) {
  claim not heap.is_stale(object)
  claim if (old heap).is_sound() and (old heap).knows(object) { heap.is_sound() }

  // It changes one of the object's data words, and nothing else.
  spec shape = (old heap).shape(object)
  claim 0 <= index < shape.data_words
  claim heap.differs_only_at(old heap, object, 1 + shape.references + index)
  claim heap.word(object, 1 + shape.references + index) == value

  heap.data(object)[index] = value
}

// Every word of both generations is as it was, apart from one of this object's.
spec fn ObjectHeap.differs_only_at(self, earlier: ObjectHeap, object: Ref, offset: Int) -> Bool {
  (every at, word in earlier.young.words {
    @young.base + at == object.address + offset or @young.words.get(at) == word
  })
    and every at, word in earlier.tenured.space.words {
      first_old + at == object.address + offset or @tenured.space.words.get(at) == word
    }
}
