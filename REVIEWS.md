# Reviews

## 2027-01-09, at 68702d8 (after `clone`)
I found one bug, of memory use. I found no wrong answer, lost object or panic, outside the gaps below.

### Bug: a copy of a nearly empty heap takes half the heap's full size in memory
```stet
var heap = PagedHeap.new(Layout { pages: 262_144, roots: 1 })  // 1 GB
heap.set_root(0, heap.allocate(links: 1))  // Six words are in use.
var saved = List<PagedHeap>()
for _ in 0..10 { saved.push(copy heap) }
```

**The right answer** is that each copy takes about what the original does, which is under 13 MB. README.md allows
copies. It says that a heap "takes memory as allocation first reaches it, and about 5% more for the collector", and
that the marker's queue adds 4 bytes for each object in the widest levels that it has traced. This heap has traced none.

**What it did:** the program peaked at 5,168 MB, and the copies took 4.1 s. So a program that reserves a generous heap
and keeps snapshots of it can run out of memory with next to nothing in them.

| Heap | Peak with no copy | Peak with one copy |
|-|-|-|
| 1 GB, with one object | 13 MB | 518 MB |
| 8 GB, with one object | 13 MB | 4,134 MB |
| 1 GB, half full | 516 MB | 1,543 MB |

### For the owner to decide
README.md or NOTES.md names each of these gaps, and earlier tickets accepted 1, 4 and 5. Each could hurt a user.

1. **Going back to a saved copy lets an old object overwrite a new one, with no failure.** I saved a copy, made x,
   assigned the copy back, and made and rooted y. `set_data(x, 0, 99)` succeeded, and y read 99. The same happens
   between a heap and its copy, where x also equals y.
2. **Large clones with one tend each can use up a heap that's mostly garbage.** In 512 MB with a fifth live, I replaced a
   table of a million links by its clone in each turn. The 55th clone failed with `NoRoom`, after 33 tends that were
   behind. Tending until none was behind never ran out. README.md's array example ignores `is_behind`.
3. **Survivors can leave no room in an empty heap, and refusals keep the collector running.** I filled 16 MB with
   four-word objects, kept one in 200 and collected. 1,000 words were refused, with 0.5% of the heap in use. And in
   256 MB kept about 85% full of objects of up to 1,024 words, 730,000 replacements had 5,406 refusals, 1,496 pauses
   and 15 s of tends. With about 70% live, three million had 5 refusals, 64 pauses and 0.6 s.
4. **A pause can be long.** 64 writes between calls of `step_within(4096)` gave one of 13,688 pages and 22 ms, in
   512 MB. With pages of one word, `step()` can pass the bound of 8 + 4n/3, as tests/pacing.tests shows.
5. **Separate heaps can be confused.** Among 300,000 of them, 12 and 16 had an object equal to another's, in two runs.
   That fits the stated odds.

### What I tried
All of it ran in a separate program that adds the package.

- 100,000 random programs of 8,000 turns, against a model of my own, with 12 million collections in all. They had pages
  of 1 to 8,192 words, policies from 0 to 2^56, clones in every phase, sizes at the edges of each class, data that looks
  like stamps, and heaps replaced by their copies. I compared contents, what's freed, addresses, `NoRoom`, both counts
  and when a tend begins a collection. Nothing differed.
- A heap of two words, requests and clones of up to 2^56 links and words, and more than 2^24 collections of one heap.
- Nearly empty heaps of 2^31 words, as default pages, one-word pages and a single page. The machine refused to reserve
  2^32 words, so the highest addresses weren't tried.
- Times for an array doubled to 16 million entries, tables cloned in every turn, a list of four million reversed in place
  during collections, and failed searches of a fragmented 1 GB heap. No tend took over 3 ms, and no search over 8 ms.
- Two slips in a scratch copy, to see what the claims permit: `step()` with no limit on its budget, and a pause that
  traces nothing, and so gives up whenever it finds an object. Every claim was still proved, and tests/same.tests caught
  each. README.md now says that those two things are only tested.

## 2027-01-09, at ae445fd (a second look at the same code)
I looked where the review above didn't, and found one more bug of memory use. The one above is still there. I found no
wrong answer, lost object or panic.

### Bug: new, nearly empty heaps take gigabytes, once earlier heaps have been dropped
No heap is copied or collected here, and at most 100 exist at once.

```stet
for _ in 0..8 {
  var heaps = List<PagedHeap>()
  for _ in 0..100 {
    var heap = PagedHeap.new(Layout { pages: 16_384, roots: 1 })  // 64 MB
    heap.set_root(0, heap.allocate(links: 1))  // Six words are in use.
    heaps.push(heap)
  }
}
```

**The right answer** is that eight batches peak at about what one does, since each is dropped before the next is made.
README.md says that a heap "takes memory as allocation first reaches it, and about 5% more for the collector", and that
the marker's queue adds only for the objects that it has traced.

**What it did:** it peaked at 2,491 MB, where one batch takes 38 MB. These are from a release, and `stet build` gives
about the same peaks.

| 100 heaps, with one object each | One batch | Eight batches |
|-|-|-|
| 16 MB each | 148 MB, 0.04 s | 1,131 MB, 0.9 s |
| 64 MB each | 38 MB, 0.02 s | 2,491 MB, 3.5 s |
| 1 GB each | 175 MB, 0.05 s | 8,933 MB, 13 s, and still rising with each batch |

A runtime with a heap for each worker or session would meet this. I kept 100 such heaps of 64 MB, and replaced one at
random 2,000 times. The program went from 39 MB to 3,334 MB, which is half their full size. It depends on the size, since
heaps of 256 MB only reached 161 MB that way. Making and dropping a single 1 GB heap 800 times stayed at 13 MB.

### For the owner to decide
These are in addition to the five above.

6. **An ordinary queue can make nearly every pause give up, and the heap then runs out of room.** README.md makes its
   promise only if "no pause gives up", but puts that down to a program that "hid a large structure". In 64 MB with the
   default policy, I kept a linked queue of 1,800,000 four-word objects, which is 86% of the heap. Each turn moved 8,500
   from its head to its tail, made 3,000 words of garbage and tended once.
   - In 6,000 turns, 3,062 of 3,063 pauses gave up, and tends ended one collection. 15 requests for eight words failed
     with `NoRoom`, and I called `collect()` after each. Moving 1,000 in each turn, no pause gave up and no request failed.
   - A lower `trace_limit`, which README.md suggests for small pages, brings it on sooner. At 1,024, with the heap half
     full of a list that I reversed 1,200 objects at a time, 762 pauses in a row gave up, and one request failed.
   - Tends were behind in both, and tending until none was behind never ran out. Neither of README.md's examples does that.
7. **With tiny pages, the collector takes much more than "about 5%".** I filled 256 MB with one buffer, and wrote all of
   it while marking. The peak was 267 MB with default pages, 296 MB with pages of 8 words and 464 MB with pages of one.

### What I tried
All of it ran in a separate program that adds the package.

- Addresses above 2^31, in an 18 GB heap that had one object of more than 2^31 words. Eight million objects were made or
  cloned above it, and moved about a table through six tended collections. Every entry and the count were right, and no
  tend took over 1 ms. I didn't ask for 2^32 words again, so addresses above 2.3 billion are still untried.
- A splay tree of 200,000 keys with three million replacements, and 1, 16 or 200 of them between tends. No key was lost
  or left over, and no request failed. With 200, the longest pause had 3,143 of the heap's 8,192 pages, and took 4 ms.
- Queues and lists that are rotated or reversed faster than the marker follows them, in about 120 mixes of size, speed,
  garbage and `trace_limit`. The queues kept their order.
- Lifetimes of heaps from 16 KB to 1 GB: one after another, in batches and in a pool. Also, growing a copy of a half-full
  1 GB heap, where no `allocate` took over 1 ms, and `collect()` on a nearly empty 8 GB heap, which took 2 ms.
- What an importer can do. Building an `Object` from another, printing one, writing one as JSON and changing a heap's
  layout don't compile. Objects work as keys of a `Set`. Negative indexes and sizes panic. A `Tend` or a `Pause` can't be
  put in a string whole, though its fields can be read.
- Heaps made in an importer's own tests, in a simulation and in 64 tasks at once were all told apart. An importer's
  `stet release` passes with just the grant that README.md shows.
