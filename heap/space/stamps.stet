// Tells from an object's stamp whether it's still there, and keeps it through a collection.
// serials.stet has how stamps work.
part of space

// Whether the object with this serial number is at this address. One that's only waiting for the
// sweep isn't, since it's too late to link to it.
pub inline fn Space.has(self, address: u32, serial: u64) -> Bool {
  claim if @is_sound() and @has_made(address, serial) { result == @plan.has(address, serial) }

  // An object's stamp reads as its serial number, and nothing else that's left there does.
  proof serials.stamp_reads_true(
    @serials,
    @word(address),
    @plan.shape(address).serial,
    @is_renewed(address),
  )
  proof serials.others_read_false(@serials, @word(address), serial, @plan.shape(address).serial)
  address < @words.size
    and @serial(address) == serial
    and (not @serials.has_lookalikes or @has_object_at(address))
}

pub fn Space.serial(self, object: Size) -> u64 {
  claim if @is_sound() and @plan.is_object(object) {
    result == @plan.shape(object).serial and @has_made(object, result)
  }

  @serials.read(@words[object])
}

// Keeps an object through the end of this collection. It isn't the program's write, so it sets no
// flag.
pub inline fn Space.renew(edit self, object: Size) {
  claim @has_renewed(old self, object)
  claim if (old self).may_renew(object) { @is_sound() }
  claim if (old self).may_renew(object) {
    @unrenewed_words() + @plan.end(object) - object <= (old self).unrenewed_words()
  }

  @words[object] = renewed(@words[object])
  @renewed =
    proof_only(if object < @renewed.size { @renewed.with_item_at(object, true) } else { @renewed })
  proof if (old self).may_renew(object) {
    plan.choosing_more(@plan, old @renewed, @plan, @renewed, object, @plan.end(object), @size)
    prove run_is_free(@plan, @used, @words, @next_fit, @run_end)
    prove headers_agree(@plan, @words)
    prove stamps_agree(@plan, @words, @starts, @serials, @renewed)
  }
}

// Keeps the newest object through this collection. Its pages stay as they are, since it has no link
// to find yet.
fn Space.adopt(edit self, object: Size) {
  claim every word: Int {
    @marks.is_set(word) == ((old @marks).is_set(word) or (word >= 0 and word / 2 == object / 2))
  }

  claim if @is_watched {
    @has_renewed(old self, object)
  } else {
    @words == old @words and @renewed == old @renewed
  }

  @marks.add(object)
  if @is_watched { @renew(object) }
}
