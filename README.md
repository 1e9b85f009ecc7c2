# dirtymark
A mostly concurrent garbage collector for a simulated paged heap. It has no write barrier, and learns
of the program's writes only from each page's dirty flag.

Add it to a program with `stet add DIR local/dirtymark`, where DIR is this folder. It needs random
numbers, to tell heaps apart, and nothing else. Grant them below its line in your package.stet:

```text
package local/dirtymark sha384:…
  may use Random.bytes
```

```stet
import local/dirtymark { Layout, PagedHeap }

fn main() {
  var heap = PagedHeap.new(Layout { pages: 256, roots: 1 })
  owner = heap.allocate(links: 1)
  heap.set_root(0, owner)
  garbage = heap.allocate(links: 0, data: 100)

  // This makes enough to fill the heap nearly eight times.
  for _ in 0..10_000 {
    // The program's turn. By the next tend, whatever it needs has to be reachable from a root.
    heap.set_link(owner, 0, heap.allocate(links: 0, data: 100))
    heap.tend()
  }

  Console.print("{heap.has(owner)} {heap.has(garbage)}")  // true false
}
```

## A collection
1. **Marking** follows links from the roots, a few thousand words in each step.
2. **Catch-up** goes over the dirty pages in rounds. It clears a page's flag, and then rereads the
   links that marked objects have on that page, even if the object began pages earlier. It ends when
   the dirty count meets the target, fails to fall or reaches the round limit.
3. **The pause** rescans the last dirty pages, and traces what they lead to. If that's more than
   `trace_limit`, because the program hid a large structure or moves links quickly, it gives up and
   marking goes on in steps.
4. **Sweeping** frees the rest, also in steps. Objects made during a collection survive it.

demo/main.stet shows the backlog falling (`stet build demo/main.stet -o tmp/demo`):

    before: 400001 objects
    round 1: 178 dirty pages
    round 2: 19 dirty pages
    pause (target_met): 4 dirty pages, 2048 words
    after: 200699 objects, in 129 steps that took 566289 words

## Tending
Call `tend()` between your turns, and it decides when to collect and how much to do. It returns a `Tend`,
which has a step's `work` and `pause`, and `is_behind`. Words that you make include headers.

**It begins a collection** if none is under way, and either you've made `start_share` percent of the words
that were free when the last one ended (and at least one), or a request has failed since that one began.
Every collection counts, however it was run, and a new heap counts as just collected.

**It does a step's work, and extra** for each word that you've made during the collection. A collection's
*room* is the words that were free when it began, and the rate is

    5 × the heap's words ÷ the room

So each word costs 10 words of work in a heap that was half full, and 50 in one that was nine tenths
full. The total is rounded down, and a room of 0 counts as 1. One thing raises the rate: if a
`step_within` in catch-up has less budget than the words of the pages just dirtied, half the difference
is added to the heap's words, for that whole collection.

**One tend's extra is at most `extra_limit`.** What's over is owed to later tends, until the collection
ends, and a tend that leaves anything owed is *behind*. A tend doesn't owe any part of its own extra
that it had no use for.

**Catch up if a turn can make more than one tend pays for,** with `while heap.tend().is_behind {}`. That's
`extra_limit` ÷ the rate, or about 6,500 words in a heap that was half full, so one large object or clone
is enough. A program that's behind turn after turn can run out of room in a heap that's mostly garbage.
Each tend stays brief, but you wait for them all: the rate's worth of work for each word that you made,
and at most the rest of the collection. In 512 MB with a fifth live, cloning a table of a million links
in every turn ran out at the 76th clone with one tend each. Catching up never ran out. One turn in 30 had
to, which took up to 45 tends and 20 ms.

**A tend pauses at most once, and stops at a pause that finishes.** After one that gives up, it goes on
marking with its unspent extra, until that's spent or nothing is left to mark. What it did before the pause
counts against the step's budget first. That marking is part of the tend's `work`, and not the pause's.

**A program that moves links quickly can make pauses give up again and again,** which delays the
collection, and can run it out of room. A linked queue or a list that's being reversed will do, if each turn
takes more entries out of the marker's sight than a pause may trace. A queue of 1,800,000 entries that
moved 12,000 in each turn had one such pause in each collection, and at 26,000 it had over 30. If a
pause's `has_finished` is often false:
- Catch up whenever a tend is behind. That's enough for some programs, but pauses can give up when none is.
- Raise `trace_limit`, to about twice the objects and links that you move in a turn. Pauses can then be that
  much longer.
- Or, after a pause that gives up, keep tending until `phase` is `sweeping` before you take another turn.
  That always works, and you wait for the rest of the marking.

A tended collection ends, sweep included, before you've made half its room, so long as you make at most
a hundredth of that between tends, no tend is behind and no pause gives up. The rate allows for the worst
case, so a program that's behind may still have room to spare.

## Cloning
`clone(original, links, data)` makes an object with the original's first links and first words of data, as
many of each as fit. Further links are none, further words are 0, and a size that you leave out is the
original's. The links lead where the original's do, so one from the original to itself leads to the original.

```stet
import local/dirtymark { Layout, PagedHeap }

fn main() {
  var heap = PagedHeap.new(Layout { pages: 256, roots: 1 })
  var array = heap.allocate(links: 4)
  heap.set_root(0, array)

  for index in 0..10_000 {
    // The array doubles when it's full. The old one is garbage once the clone has its root.
    if index == heap.link_count(array) {
      array = heap.clone(array, links: 2 * index)
      heap.set_root(0, array)
    }

    heap.set_link(array, index, heap.allocate(links: 0, data: 2))

    // A large clone can leave more work than one tend may do.
    while heap.tend().is_behind {}
  }

  Console.print("{heap.link_count(array)} {heap.link(array, 0) is not none}")  // 16384 true
}
```

A clone counts as making an object of its size, both for where it goes and for tending. It takes time by
that size, and leaves the collector no page to rescan, since it marks its links' targets at once if a
collection is marking. Doubling a table of two million links took 3 to 9 ms, depending on the phase. No
tend after it took more than 0.8 ms, which is what a whole `extra_limit` of tracing cost in that heap.

## Where objects go
**Each size class fills the heap from the bottom up, and starts again when a collection ends.** Objects of
up to 32 words are one class, and the others end at 64, 128, 256 and so on. An object goes in the first
gap that fits after the last of its class, or else the first in the heap. So small objects reuse low gaps,
and leave the top of the heap clear.

test/cache.stet keeps two million entries in 512 MB, of which one in 500 has a few kilobytes. They fill
38% of the heap and never reach its top tenth. With 2,000 entries between tends, a typical tend that had
work took 0.3 ms and the longest 4 ms. With 16, those were 0.03 ms and about 1 ms.

**The limit:** only space that small objects never reach stays clear. Each cycle needs room for what's
live, for what you make until the collection ends, and for the gaps that are too short to use. If that
comes to the whole heap, or a burst of small objects once filled it, the survivors can be anywhere. They
never move, so a large request can then fail in a heap that's mostly free, even just after a collection.
A lower `start_share` keeps small objects lower, and costs more collections.

## Calls
| Call | What it does |
|-|-|
| `PagedHeap.new(layout, policy)` | Makes a heap of `pages` pages of `page_words` 64-bit words (512 by default), up to 2^32 words. The policy is optional. |
| `allocate(links, data)` | Makes an object, or fails with `NoRoom`. It never collects, begins a collection or dirties a page. Objects never move or overlap. |
| `clone(original, links, data)` | Makes an object as `allocate` does, with as much of the original's links and data as fits. Both sizes are optional. It checks for `Freed` and `Foreign` first, and those aren't failed requests for room. |
| `root`, `link`, `data`, and `set_` for each | Read and write by index. An index out of range panics, a collected object fails with `Freed`, and another heap's with `Foreign`. |
| `tend()` | Begins a collection if one is due, and does a step's work and extra, as above. It takes the place of the next two calls, and can be mixed with them. |
| `start_collection()` | Begins a collection, unless one is under way. |
| `step()` | Does a little work, and the pause if it's due, and reports both. In catch-up it rescans four more pages for each one that was just dirtied, so it gains on the program. |
| `step_within(budget)` | The same with a fixed budget. If the program outruns it, catch-up stalls, and the pause has the whole backlog to rescan, so it can be long. |
| `collect()` | Frees all garbage at once, as you might after `NoRoom`. It isn't brief. To avoid that, ask again after each tend. |
| `has`, `link_count`, `data_count` | Describe an object. |
| `phase`, `dirty_pages`, `object_count`, `used_words` | Describe the heap. |

**A heap refuses the objects of any heap that was made separately,** live or freed, even once that heap
is gone. Every call that would fail with `Freed` fails with `Foreign`, and changes nothing. `has` says
false, and objects of the two heaps are never equal. Each heap draws a random identity for this, so any
two heaps are confused at odds of one in 2^32. Nothing else that you can see varies from run to run.

**A copy of a heap isn't told apart from the original.** It accepts the objects that were made before
the copy. Keep those made afterward to the heap that made them, since nothing checks that: in the other,
one may be taken for a different object, and overwrite it or corrupt the heap.

| `Policy` field | Default | Meaning |
|-|-|-|
| `step_work` | 4096 | The budget of `step()`, before it adds to it |
| `target_dirty_pages` | 8 | A backlog that's small enough to pause for |
| `max_rounds` | 12 | The most rounds before a pause |
| `trace_limit` | 8192 | The most that a round or a pause traces, beyond its dirty pages |
| `start_share` | 50 | The percentage of the free words, from 1 to 100, that you make before a tend begins a collection |
| `extra_limit` | 65,536 | The most work that a tend adds to a step's. It may be 0 |

Work is counted in words: one for each object or link that's traced, each word of a rescanned page,
and each 64 words that are swept.

## How brief the pause is
With `step()` and `tend()`, the default policy and pages of 512 words or more, a program that dirties at
most n pages between them is paused for at most 8 + 4n/3 pages and `trace_limit` words, whatever the
heap's size. Smaller pages can pass that bound, unless `trace_limit` is scaled down too. So can a
program that outruns `step_within`: one got a pause of 49 ms in a 512 MB heap.

Only the pages that the program writes count toward n, and toward the next step's budget. Making or
cloning an object dirties none, whatever its size.

bench/main.stet (`stet build bench/main.stet -o tmp/bench`) has four million live objects in 384 MB,
and makes 4 or 64 random writes between steps. On one machine, a typical step took under 0.1 ms, and
the step that paused took about 0.3 ms or less. Collecting the same heaps all at once took 80 to 120 ms.

## Speed and memory
bench/runtime.stet (`stet build bench/runtime.stet -o tmp/runtime`) acts as a language runtime with a
1 GB heap. It keeps four million objects live, makes fifty million more, and steps after every hundred
or so calls. These are the middle of three runs on one shared machine:

| | Before tuning | Now |
|-|-|-|
| The whole run | 17.8 s | 9.4 s |
| Of that, in steps | 3.3 s | 1.9 s |
| The longest step that paused | 0.61 ms | 0.22 ms |
| Peak memory | 1097 MB | 1074 MB |

Much of what's left is the program's own wait for memory as it follows links. Checking each object's
heap came later, and adds no memory and about 4% to the run, which is less than runs vary by. Filling
the heap from the bottom came later still. The run is as fast, and its peak is now about 770 MB.

**A heap's memory follows what it has used,** whether it's new or a copy, and whatever heaps came before it.
With default pages, a nearly empty heap takes at most about 0.5% of its full size, plus 0.1 MB. That's 0.4 MB
for a 64 MB heap, and 5 MB for 1 GB. Nothing is reserved in advance, and the program stops if the system refuses a
heap more memory as it grows. A heap never shrinks, until it's dropped.

| For each | A heap takes |
|-|-|
| Word that allocation has reached | 8 bytes, and 4% more for the collector's bitmaps |
| Kilobyte of its full size, used or not | Up to 4.5 bytes, for finding gaps and objects |
| Page, used or not | Up to 1 byte, for its flag |
| Page that's dirty, at the most that have been at once | 5 to 10 bytes |
| Object that's waiting to be traced, at the most that have been at once | 4 bytes, and up to 3 MB to spare in all |

So the collector usually takes about 5% more than the words do, but **each page costs up to 11 bytes, whatever
its size.** With one buffer of 256 MB, all written while marking, the peak was 268 MB with default pages,
296 MB with pages of 8 words and 464 MB with pages of one. With one table of 44 million tiny objects, the
collector took 21% in all.

The lists that hold the words and bitmaps double as they grow. Their spare room takes no memory, unless it's
memory that the program had used before. Where the system has huge pages, they're used, and the `allocate` that
first reaches each 2 MB waits about 0.3 ms for it. One that doubles a list can take a few milliseconds. The
marker's queue is never moved, and grows by at most 1 MB at a time. A step that makes it longer than it has ever
been may wait for a huge page too, mostly in a program that has already dropped a large heap.

An `allocate` may have to search the whole heap, which takes about 5 ms for 1 GB. Asking again for as
much or more is quick, since it only searches what has been swept since, and measures a few gaps. One
of those can be slow if it's huge and still too short: about 1 ms a step for 500 MB, during the sweep.

A long search is likeliest for the first object of a class after a collection. Each class searches for
itself, so a program that does nothing but make objects of many larger sizes takes up to twice as long
as it did with one search for all.

## What's proved
These hold for any layout, any policy and any order of calls, unless a rule gives its own terms.

- **No call frees an object that can be reached from a root,** wherever the program moves links between
  steps, and whichever page edges the object straddles.
- **A root, a link or a word of data changes only when it's set,** for as long as its object hasn't
  been freed, and it then reads back as what was stored. An object from `allocate` starts empty.
- **A clone starts with exactly what its original had,** as far as both sizes go, and is empty beyond that.
  It has the sizes that were asked for, and `NoRoom` reports the same ones.
- **Writing to a clone never changes its original, nor the other way round,** whatever calls come between.
- **A freed object never comes back,** whatever is later made or written where it was. A call that's
  given one fails and changes nothing, and none of the heap's other objects is refused.
- **Another heap's object is refused, if the two heaps drew different identities.** A call that's given
  one fails and changes nothing, and `has` says false. The failure is `Foreign`, unless `set_link` is
  asked to store it in a freed object. The other rules here hold for a program that makes this mistake too.
- **Every collection ends, if you keep stepping or tending,** whatever you do in between. A budget of 1 is
  enough, and every step and tend returns.
- **A tended collection ends before you've made half its room,** so long as you make at most a hundredth of
  that room between tends, no tend is behind and no pause gives up. You may begin it yourself, and mix in steps.
- **Catch-up ends exactly when the dirty count meets the target, fails to fall or reaches the round
  limit,** and reports the first of those that holds. The counts are the real ones at the end of each
  round, and the policy is the one that the heap was made with.
- **During marking and catch-up, every write dirties its page and no other,** in a new object too. A page's
  flag is cleared as it's taken for a rescan. While the heap is sweeping or idle, no page is dirty.
- **`allocate` and `clone` leave every dirty flag as it was,** and never begin a collection or free anything. No
  call but a write adds to the dirty count.
- **`step_within`, `tend` and a pause keep to their limits on work.** For `step_within`, that's the budget
  that you give. For a tend, it's `step()`'s budget plus `extra_limit`. A pause is counted separately, and has
  its dirty pages' words plus `trace_limit`. That `step()` itself keeps to its budget is only tested.
- **A tend whose pause gives up still does at least the extra that it counts as done,** unless nothing is left
  to mark. Exactly how much it does is only tested.
- **A pause has at most 8 + 4n/3 dirty pages,** if you dirty at most n between steps. That's with the default
  policy and pages of 512 words or more, in a collection whose steps are all made by `step()` or `tend()`.

Start with proved.stet, which states the rules about whole programs by making the public calls. The
rest are claims in dirtymark.stet, whose terms are in promises.stet. Beneath them, heap/plan.stet says
which words each object has, and heap/*_rules.stet say what each part keeps true. None of that is in a
build.

### Where the proofs stop
- **They assume that a heap and its copy don't swap objects that were made after the copy,** and that two
  heaps don't draw the same identity. Each is proved to be one draw from 2^32, and the odds rest on the
  system's random numbers.
- **They say nothing of a call that panics.** An index out of range is meant to. The package's own
  indexes and arithmetic, such as the room in the marker's queue, are checked at run time where they
  aren't proved safe. `PagedHeap.new` checks that the roots are at address 0.
- **They don't say that you won't run out of room.** It's only tested that garbage is freed, that `allocate`
  and `clone` find room, that free words are counted rightly, and that a tend begins a collection when it's due.
- **They don't say when a tend is behind, or when a pause gives up.** Those are only tested too, and a
  collection may have many pauses.
- **They bound the work that's reported,** and not time.

## What's only tested
- A collection frees all that was unreachable when it began, unless it's linked again, and keeps what's
  made during it. `collect()` returns, and leaves only what's reachable. Random programs move links
  between tiny steps, with pages of 1 to 64 words, and are compared with a plain graph after every step.
- `allocate` and `clone` find room if any gap is long enough, and pick the next for their class. That,
  `object_count`, `used_words`, each step's reported work, which pauses give up, when a tend begins a
  collection, how much it does and whether it's behind are compared with the plain heap in tests/plain_heap.tests.
  test/load.sh also checks the whole 1 GB run against the answers of the untuned code.
- The cache above never runs out of room in twenty million entries, with a tend after every 16, 200 or
  2,000 of them (test/cache.stet).
- A queue that moves 8,500 or 12,000 entries between tends never runs out of room, and few of its pauses
  give up (test/queue.stet).
- What `allocate` remembers of failed searches never hides a gap, and asking a full heap for room after
  every step doesn't hold a program up (test/full_heap.stet).
- Another heap's object is refused as an owner before any index is looked at, so that doesn't panic. It
  never equals one of this heap's freed objects.
- Making a 100 MB object during catch-up changes no later step's work, and no pause.
- A table of two million links that's doubled by a clone, in any phase, keeps its entries, and no pause
  after it gives up (test/big_table.stet).
- Proper calls don't panic, even in a heap that's full to its last word, and an index out of range does.
- Both examples above run in a new program that adds the package, with only the grant that's shown
  (test/import.sh). Catching up as the second does, 300 clones of a million links never run out of room.
- All that's said of memory. tests/memory.tests limits what random heaps, their copies and their steps ask
  the system for, and test/memory.sh measures real peaks.
- That reported work is a fair measure of time is only seen in the benchmarks.
