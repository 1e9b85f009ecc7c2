// The program's reads and writes. Only these set dirty flags.
part of space

// Where an object's data begins isn't known until its header has arrived, so this word is fetched.
const typical_data_word = 6

// The flag is all that the collector learns of a write. It doesn't matter what the word is for.
pub inline fn Space.write(edit self, address: Size, value: u64) {
  claim @words[address] == value
  claim @has_only_dirtied(old self) and if old @is_watched { @is_dirty(address) }
  claim @has_written(old self, address, value)
  claim if (old self).is_sound() and (old self).may_store(address, value) { @is_sound() }

  @words[address] = value
  if @is_watched { @dirty.add(u32(@page_of(address))) }
}

pub inline fn Space.write_data(edit self, address: Size, value: u64) {
  claim @has_only_dirtied(old self) and if old @is_watched { @is_dirty(address) }
  claim @has_written(old self, address, value)
  claim if (old self).is_sound() and @plan.is_data(address) { @is_sound() }

  @serials.note_data(value)
  prove if (old self).is_sound() { @is_sound() }
  @write(address, value)
}

// Returns the word for a link to an object.
pub inline fn Space.link_to(self, object: u32) -> u64 {
  claim target_of(result) == object
  claim if @is_sound() and @plan.is_object(object) { @is_link_word(result) }

  // For an object with no links, this reads their count, which is 0.
  next = @words[Int(object) + header_words - 1 + min(@link_count(object), 1)]
  link_word(object, guess: target_of(next))
}

// Returns the target of the link at an address, and fetches what the program is likely to read
// next.
pub inline fn Space.follow(self, address: Size) -> u32 {
  claim result == @target(address)

  link = @words[address]
  @words.prefetch(Int(target_of(link)) + typical_data_word)
  prefetch_object(@words, guess_of(link), last: header_words + 1)
  target_of(link)
}
