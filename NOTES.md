# Notes

## Open questions
None.

## Rules that must always hold
1. An object that I can reach from a root is never freed or changed, wherever I move links between
   steps, and whichever page edges it straddles, even if its only link is in an object made during the
   collection.
2. A page that I write during or after its rescan is rescanned again, since its flag is cleared
   first.
3. Catch-up ends when the dirty count meets the target, fails to fall or reaches the round limit,
   and at no other time.
4. I'm never held up for long. A step keeps to its budget, and a pause to the dirty pages and
   `trace_limit`. Asking a full heap for room again doesn't search all of it again.
5. Every collection ends, and frees all that was unreachable when it began, unless I link it again.
6. An object that has been freed can't be read, written or linked, even once its memory is reused.
7. An object of a separately made heap never reads or changes anything in this heap, and is never
   linked into it.
8. Making an object never adds to the dirty count.

## Other rules
- If several reasons to end catch-up hold at once, the one reported is the first in rule 3.
- The first dirty count is taken before any round, so a quiet program gets no rounds at all.
- Every write dirties its page, even one of data, of an unchanged value or in a new object.
- A pause that gives up at `trace_limit` is followed by a new catch-up, with its own count of rounds. So
  one collection can have many brief pauses. A very large `trace_limit` gives exactly one.
- Today a new object goes in the first gap that fits after the last one made, or else the first in the
  heap. That isn't promised, and may change.
- A freed object's words can't be reused until the sweep has passed them. It leaves `object_count` when
  the sweep passes its first word, and `used_words` counts whatever is left of it.
- `set_link` checks its owner, then its index and then its target, and `set_root` its index and then its
  target. The first that's wrong decides between `Freed`, `Foreign` and a panic.
- Pages are only watched while a collection is marking. At other times none is dirty.
