// What a link's word holds. Its low half is the target's address, or 0 for none. Its high half is a
// guess at where the program will go next: the target's own first link, when this one was set.
//
// Following a list or a tree waits for one cache miss after another. The guess lets two of them
// overlap. It's only ever fetched, so a stale one changes no answer.

pub const no_link = 0

pub fn link_word(target: u32, guess: u32) -> u64 {
  claim target_of(result) == target and guess_of(result) == guess by bits

  u64(target) | (u64(guess) << 32)
}

pub fn target_of(link: u64) -> u32 { u32.wrap(link) }

pub fn guess_of(link: u64) -> u32 { u32(link >> 32) }
