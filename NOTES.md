# Notes

## Open questions
None.

## Rules that must always hold
1. An object that I can reach from a root is never freed or changed, wherever I move links between steps or
   tends, and whichever page edges it straddles. That holds even if its only link is in an object made or
   cloned during the collection, or on a page that I write during or after its rescan. Such a page is
   rescanned again, since its flag is cleared first.
2. Catch-up ends when the dirty count meets the target, fails to fall or reaches the round limit, and at no
   other time.
3. I'm never held up for long. A step keeps to its budget, and a tend to that plus `extra_limit`, whatever
   I've made. Each pauses at most once, and a pause keeps to the dirty pages and `trace_limit`. Asking a full
   heap for room again doesn't search all of it again.
4. Every collection ends, and frees all that was unreachable when it began, unless I link it again. One that I
   tend ends before I've made half its room, so long as I make at most a hundredth of that room between tends,
   no tend is behind and no pause gives up.
5. An object that has been freed, or that a separately made heap made, can't be read, written, linked or
   cloned, and changes nothing in this heap. That holds even once a freed object's memory is reused.
6. Making or cloning an object never adds to the dirty count, collects or begins a collection. It's refused
   room only if no gap is long enough.
7. A clone starts with exactly what its original had, as far as both sizes go, and is empty beyond that.
   Writing to either never changes the other.
8. A heap's memory follows what it has used, whether it's new or a copy, and whatever heaps came before it.
   With default pages, a nearly empty heap takes at most 1% of its full size, plus a few megabytes.

## Other rules
- The first dirty count is taken before any round, so a quiet program gets no rounds at all.
- A pause that gives up is followed by a new catch-up, with its own count of rounds. A very large
  `trace_limit` gives a collection exactly one pause.
- A tend that finds nothing left to mark after its pause leaves the heap marking. The next step or tend
  begins the new catch-up.
- A tend that ends a collection never begins the next, even if one is due.
- Steps pay off nothing that tends owe.
- A freed object's words can't be reused until the sweep has passed them. It leaves `object_count` when
  the sweep passes its first word, and `used_words` counts whatever is left of it.
- `set_link` checks its owner, then its index and then its target, and `set_root` its index and then its
  target. The first that's wrong decides between `Freed`, `Foreign` and a panic.
- A clone's links count as linking their targets again, for rule 4. If I make it while a collection is
  marking, they survive that collection, even if I drop the clone or change its links at once. The original,
  and the targets of links that didn't fit, aren't kept by it.
