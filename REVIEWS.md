# Reviews

## 2027-01-09, at 68702d8 (after `clone`)
I found one bug, of memory use. I found no wrong answer, lost object or panic, outside the gaps below.

### Bug: a copy of a nearly empty heap takes half the heap's full size in memory
```stet
var heap = PagedHeap.new(Layout { pages: 262_144, roots: 1 })  // 1 GB
heap.set_root(0, heap.allocate(links: 1))  // Six words are in use.
var saved = List<PagedHeap>()
for _ in 0..10 { saved.push(copy heap) }
```

**The right answer** is that each copy takes about what the original does, which is under 13 MB. README.md allows
copies. It says that a heap "takes memory as allocation first reaches it, and about 5% more for the collector", and
that the marker's queue adds 4 bytes for each object in the widest levels that it has traced. This heap has traced none.

**What it did:** the program peaked at 5,168 MB, and the copies took 4.1 s. So a program that reserves a generous heap
and keeps snapshots of it can run out of memory with next to nothing in them.

| Heap | Peak with no copy | Peak with one copy |
|-|-|-|
| 1 GB, with one object | 13 MB | 518 MB |
| 8 GB, with one object | 13 MB | 4,134 MB |
| 1 GB, half full | 516 MB | 1,543 MB |

### For the owner to decide
README.md or NOTES.md names each of these gaps, and earlier tickets accepted 1, 4 and 5. Each could hurt a user.

1. **Going back to a saved copy lets an old object overwrite a new one, with no failure.** I saved a copy, made x,
   assigned the copy back, and made and rooted y. `set_data(x, 0, 99)` succeeded, and y read 99. The same happens
   between a heap and its copy, where x also equals y.
2. **Large clones with one tend each can use up a heap that's mostly garbage.** In 512 MB with a fifth live, I replaced a
   table of a million links by its clone in each turn. The 55th clone failed with `NoRoom`, after 33 tends that were
   behind. Tending until none was behind never ran out. README.md's array example ignores `is_behind`.
3. **Survivors can leave no room in an empty heap, and refusals keep the collector running.** I filled 16 MB with
   four-word objects, kept one in 200 and collected. 1,000 words were refused, with 0.5% of the heap in use. And in
   256 MB kept about 85% full of objects of up to 1,024 words, 730,000 replacements had 5,406 refusals, 1,496 pauses
   and 15 s of tends. With about 70% live, three million had 5 refusals, 64 pauses and 0.6 s.
4. **A pause can be long.** 64 writes between calls of `step_within(4096)` gave one of 13,688 pages and 22 ms, in
   512 MB. With pages of one word, `step()` can pass the bound of 8 + 4n/3, as tests/pacing.tests shows.
5. **Separate heaps can be confused.** Among 300,000 of them, 12 and 16 had an object equal to another's, in two runs.
   That fits the stated odds.

### What I tried
All of it ran in a separate program that adds the package.

- 100,000 random programs of 8,000 turns, against a model of my own, with 12 million collections in all. They had pages
  of 1 to 8,192 words, policies from 0 to 2^56, clones in every phase, sizes at the edges of each class, data that looks
  like stamps, and heaps replaced by their copies. I compared contents, what's freed, addresses, `NoRoom`, both counts
  and when a tend begins a collection. Nothing differed.
- A heap of two words, requests and clones of up to 2^56 links and words, and more than 2^24 collections of one heap.
- Nearly empty heaps of 2^31 words, as default pages, one-word pages and a single page. The machine refused to reserve
  2^32 words, so the highest addresses weren't tried.
- Times for an array doubled to 16 million entries, tables cloned in every turn, a list of four million reversed in place
  during collections, and failed searches of a fragmented 1 GB heap. No tend took over 3 ms, and no search over 8 ms.
- Two slips in a scratch copy, to see what the claims permit: `step()` with no limit on its budget, and a pause that
  traces nothing, and so gives up whenever it finds an object. Every claim was still proved, and tests/same.tests caught
  each. README.md now says that those two things are only tested.
