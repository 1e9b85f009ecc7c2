# dirtymark
dirtymark is a garbage collector for a simulated paged heap, for programs that can't stop for long, such as a
language runtime. You make objects in the heap and link them together. Between your own turns, the collector does
a little work, and it frees whatever can't be reached from a root. It has no write barrier, and learns of your
writes only from each page's dirty flag.

## Getting started
Add it to a program with `stet add DIR local/dirtymark`, where DIR is this folder. It needs random numbers, to tell
heaps apart, and nothing else. Grant them below its line in your package.stet:

```text
package local/dirtymark sha384:…
  may use Random.bytes
```

Put this in src/main.stet, and run it with `stet run src/main.stet`. It prints `true false`.

```stet
import local/dirtymark { Layout, PagedHeap }

fn main() {
  var heap = PagedHeap.new(Layout { pages: 256, roots: 1 })
  owner = heap.allocate(links: 1)
  heap.set_root(0, owner)
  garbage = heap.allocate(links: 0, data: 100)

  // This makes enough to fill the heap nearly eight times.
  for _ in 0..10_000 {
    // The program's turn. By the next tend, whatever it needs has to be reachable from a root.
    heap.set_link(owner, 0, heap.allocate(links: 0, data: 100))
    heap.tend()
  }

  Console.print("{heap.has(owner)} {heap.has(garbage)}")  // true false
}
```

An object has links to other objects, words of data and a header of two words. Holding an `Object` doesn't keep it
alive, so make it reachable from a root before your next tend or step.

## Calls
| Call | What it does |
|-|-|
| `PagedHeap.new(layout, policy)` | Makes a heap of `pages` pages, with `roots` roots. A page has `page_words` 64-bit words, which is a power of two and 512 by default. The heap has to hold its roots and their header, and has at most 2^32 words. Any other layout panics. The policy is optional. |
| `allocate(links, data)` | Makes an empty object, or fails with `NoRoom`. It never collects, begins a collection or dirties a page. Objects never move or overlap. |
| `clone(original, links, data)` | Makes an object as `allocate` does, with as many of the original's first links and words of data as fit. A size that you leave out is the original's. |
| `root`, `link`, `data`, and `set_` for each | Read and write by index. An index out of range panics. |
| `tend()` | Begins a collection if one is due, and does a little of its work. Most programs need no other way to collect. |
| `start_collection()` | Begins a collection, unless one is under way. |
| `step()` | Does a little work, and the pause if it's due, and reports both. You can mix steps with tends. |
| `step_within(budget)` | Does the same, with a fixed budget. |
| `collect()` | Frees all garbage at once, as you might after `NoRoom`. It isn't brief. To avoid that, ask again after each tend. |
| `has`, `link_count`, `data_count` | Describe an object. |
| `phase`, `dirty_pages`, `object_count`, `used_words` | Describe the heap. |

A call that's given a collected object fails with `Freed`. One that's given an object of a separately made heap
fails with `Foreign`, even if that heap is gone. Neither changes anything, `has` says false for both, and objects of
separate heaps are never equal. Each heap draws a random identity for this, so two are confused at odds of one in
2^32. Nothing else that you can see varies from run to run.

**A copy of a heap isn't told apart from the original.** It accepts the objects that were made before the copy.
Keep those made afterward to the heap that made them, since nothing checks that. In the other, one may be taken for
a different object, and overwrite it or corrupt the heap.

A clone's links lead where the original's do, so a link from the original to itself leads to the original. A clone
takes time by its size, and counts as a new object of that size. It checks for `Freed` and `Foreign` first, and those
aren't failed requests for room. This program grows an array by cloning it:

```stet
import local/dirtymark { Layout, PagedHeap }

fn main() {
  var heap = PagedHeap.new(Layout { pages: 256, roots: 1 })
  var array = heap.allocate(links: 4)
  heap.set_root(0, array)

  for index in 0..10_000 {
    // The array doubles when it's full. The old one is garbage once the clone has its root.
    if index == heap.link_count(array) {
      array = heap.clone(array, links: 2 * index)
      heap.set_root(0, array)
    }

    heap.set_link(array, index, heap.allocate(links: 0, data: 2))

    // A large clone can leave more work than one tend may do.
    while heap.tend().is_behind {}
  }

  Console.print("{heap.link_count(array)} {heap.link(array, 0) is not none}")  // 16384 true
}
```

## How a collection works
1. **Marking** follows links from the roots, a few thousand words in each step. From now until the sweep, every
   write dirties its page, even a write of data or of an unchanged value.
2. **Catch-up** goes over the dirty pages in rounds. It clears a page's flag, and then rereads the links that marked
   objects have on that page. It ends when the dirty count meets the target, fails to fall or reaches the round
   limit. `step()` rescans four more pages for each one that you just dirtied, so it gains on you.
3. **The pause** rescans the last dirty pages, and traces what they lead to. If that's more than `trace_limit`, it
   gives up and marking goes on, so one collection can have many brief pauses.
4. **Sweeping** frees the rest, also in steps. Objects that are made during a collection survive it.

`stet run demo/main.stet` shows the backlog falling:

    before: 400001 objects
    round 1: 178 dirty pages
    round 2: 19 dirty pages
    pause (target_met): 4 dirty pages, 2048 words
    after: 200699 objects, in 129 steps that took 566289 words

Work is counted in words: one for each object or link that's traced, each word of a rescanned page, and each 64
words that are swept.

| `Policy` field | Default | Meaning |
|-|-|-|
| `step_work` | 4096 | The budget of `step()`, before it adds to it |
| `target_dirty_pages` | 8 | A backlog that's small enough to pause for |
| `max_rounds` | 12 | The most rounds before a pause |
| `trace_limit` | 8192 | The most that a round or a pause traces, beyond its dirty pages |
| `start_share` | 50 | The percentage of the free words, from 1 to 100, that you make before a tend begins a collection |
| `extra_limit` | 65,536 | The most work that a tend adds to a step's, which may be 0 |

## Tending
A tend begins a collection once you've made `start_share` percent of the words that the last one left free, and at
least one. Headers count, and words made during that collection don't. It also begins one if a request for room has
failed since the last one began, so a program that keeps asking for what can't fit is collected again and again.
Every collection counts, however it was run, and a new heap counts as just collected.

A tend does a step's work, and extra for each word that you've made during the collection. The rate is five times
the heap's words, divided by the collection's *room*, which is the words that were free when it began. So a word
costs 10 in a heap that was half full. The total is rounded down, and a room of 0 counts as 1. If a `step_within` in
catch-up has less budget than the words of the pages just dirtied, half the difference is added to the heap's words
for that whole collection.

Extra beyond `extra_limit` is owed to later tends, until the collection ends, and a tend that leaves any owed
reports `is_behind`. Extra that a tend had no use for isn't owed. A tend stops at a pause that finishes. After one
that gives up, it goes on marking with its unspent extra, and never pauses again. What it did before the pause
counts against the step's budget first, and its `work` includes everything but the pause's.

## Limits
**A program that stays behind can run out of room,** even in a heap that's mostly garbage. One tend pays for about
6,500 words in a heap that was half full. If a turn can make more, catch up with `while heap.tend().is_behind {}`.
Each tend stays brief, but you wait for them all, which is at most the rest of the collection.

**Moving links quickly can make pauses give up again and again,** which delays the collection and can also run you
out of room. A long linked queue can do that, if you move many thousands of its entries in each turn. If a pause's
`has_finished` is often false, you have three remedies:
- Catch up whenever a tend is behind, though pauses can give up when none is.
- Raise `trace_limit` to about twice the objects and links that you move in a turn. Pauses can then be that much
  longer.
- After a pause that gives up, keep tending until `phase` is `sweeping`. That always works, and you wait for the
  rest of the marking.

**A pause grows with your writes, and not with the heap.** If you dirty at most n pages between steps or tends, it
has at most 8 + 4n/3 pages, and traces at most `trace_limit` words. That's with the default policy and pages of 512
words or more. Smaller pages can pass the bound, unless `trace_limit` is scaled down too. If you outrun the budget
of `step_within`, the pause has the whole backlog, and can take tens of milliseconds.

**A large request can fail in a heap that's mostly free,** since objects never move. Objects of up to 32 words are
one size class, and the others end at 64, 128, 256 and so on. An object goes in the first gap that fits after the
last of its class, or else the first in the heap, and each class starts from the bottom again when a collection
ends. That keeps the top of the heap clear, but only if small objects never reach it. Once they've filled the heap,
their survivors can be anywhere. A lower `start_share` keeps them lower, and costs more collections.

## Speed and memory
These times are from one shared machine. To measure yours, build a benchmark with `stet build FILE -o tmp/bench`,
and run that.

bench/runtime.stet acts as a language runtime with a 1 GB heap. It keeps four million objects live and makes fifty
million more. It takes about 8 s, of which 1.3 s is in steps, and its memory peaks at about 770 MB. A typical step
takes 0.02 ms, and one that pauses takes up to about 0.3 ms. bench/main.stet has four million live objects too, and
compares its steps with `collect()`, which takes 30 to 70 ms there.

Some calls take longer:
- **A step that makes the marker's queue longer than it has ever been can wait 2 to 5 ms for memory.** That can
  happen in any program, about once for each 2 MB that the queue grows. Some runs of the 1 GB benchmark have about
  ten marking steps of 2 to 3 ms.
- An `allocate` that first reaches each 2 MB of the heap can wait up to a few milliseconds for it. One that doubles
  the heap's lists can take about 8 ms in a 1 GB heap.
- An `allocate` may search the whole heap, which takes 5 to 10 ms for 1 GB. That's likeliest for the first object of
  its class after a collection, and each class searches for itself. Asking again for as much or more only searches
  what has been swept since, and measures a few gaps. A gap of 500 MB that's still too short takes about 1 ms.

A heap's memory follows what it has used, whether it's new or a copy, and whatever heaps came before it. With
default pages, a nearly empty heap takes at most about 0.5% of its full size, plus 0.1 MB. Nothing is reserved in
advance, so the program stops if the system refuses a heap more memory as it grows. A heap never shrinks until it's
dropped.

| For each | A heap takes |
|-|-|
| Word that allocation has reached | 8 bytes, and 4% more for the collector's bitmaps |
| Kilobyte of its full size, used or not | Up to 4.5 bytes, for finding gaps and objects |
| Page, used or not | Up to 1 byte, for its flag |
| Page that's dirty, at the most that have been at once | 5 to 10 bytes |
| Object that's waiting to be traced, at the most that have been at once | 4 bytes, and up to 3 MB to spare in all |

So the collector usually adds about 5%, but tiny pages cost much more. A buffer of 256 MB that's all written while
marking peaks at 268 MB with default pages, 296 MB with pages of 8 words and 465 MB with pages of one. The heap's
lists double as they grow, and their spare room costs nothing unless the program had used that memory before.

## What's proved
These hold for any layout, any policy and any order of calls, unless a rule gives its own terms. proved.stet states
the rules about whole programs, and the rest are claims in dirtymark.stet and heap/. `stet prove` checks them all.

- No call frees an object that can be reached from a root, wherever you move links between steps, and whichever page
  edges the object straddles.
- A root, a link or a word of data changes only when it's set, for as long as its object hasn't been freed. It then
  reads back as what was stored. An object from `allocate` starts empty.
- A clone starts with exactly what its original had, as far as both sizes go, and is empty beyond that. It has the
  sizes that were asked for, and `NoRoom` reports the same ones. Writing to a clone never changes its original, nor
  the other way round.
- A freed object never comes back, whatever is later made or written where it was. A call that's given one fails and
  changes nothing, and none of the heap's other objects is refused.
- A call that's given another heap's object fails and changes nothing, if the two heaps drew different identities.
  The failure is `Foreign`, unless `set_link` is asked to store it in a freed object. The other rules here hold for
  a program that makes this mistake too.
- Every collection ends if you keep stepping or tending, whatever you do in between. A budget of 1 is enough, and
  every step and tend returns.
- A tended collection ends, sweep included, before you've made half its room. That's so long as you make at most a
  hundredth of that room between tends, no tend is behind and no pause gives up. You may begin it yourself, and mix
  in steps.
- Catch-up ends exactly when the real dirty count meets the policy's target, fails to fall or reaches its round
  limit. The pause reports the first of those that holds.
- During marking and catch-up, every write dirties its page and no other, in a new object too. A page's flag is
  cleared as it's taken for a rescan. While the heap is sweeping or idle, no page is dirty.
- `allocate` and `clone` leave every dirty flag as it was, and never begin a collection or free anything. No call
  but a write adds to the dirty count.
- `step_within` keeps to the budget that you give, and a tend to `step()`'s budget plus `extra_limit`. A pause is
  counted separately, and keeps to its dirty pages' words plus `trace_limit`.
- A tend whose pause gives up still does at least the extra that it takes off what's owed, unless nothing is left to
  mark.
- A pause has at most 8 + 4n/3 dirty pages, on the terms under Limits, in a collection whose steps are all made by
  `step()` or `tend()`.

The proofs assume that a heap and its copy don't swap objects that were made after the copy, and that two heaps
don't draw the same identity. They say nothing of a call that panics. The package's own indexes and arithmetic, such
as the room in the marker's queue, are checked at run time where they aren't proved safe. The proofs bound the work
that's reported, and not time.

## What's only tested
`stet test --scripts` runs these tests.

- A collection frees all that was unreachable when it began, unless it's linked again, and keeps what's made during
  it. `collect()` returns, and leaves only what's reachable. Random programs are compared with a plain graph for this.
- `allocate` and `clone` find room if any gap is long enough, and pick the next for their class. Random programs are
  compared with a slow, plain heap for this. So are `object_count`, `used_words`, which pauses give up, when a tend
  begins a collection or is behind, and exactly how much each step and tend does, including that `step()` keeps to
  its budget.
- No proof says that you won't run out of room. A large cache, a fast queue and a table that's cloned in every turn
  are tested not to.
- Asking a full heap for room after every step doesn't hold a program up. Making a 100 MB object during catch-up
  changes no later step's work, and doubling a table of two million links makes no pause give up.
- Proper calls don't panic, even in a heap that's full to its last word, and a bad index or layout does.
- Another heap's object is refused as an owner before any index is looked at, and never equals one of this heap's
  freed objects.
- Memory follows what a heap has used, and the 1 GB benchmark gives its recorded answers.
- Both examples above run in a new program that adds the package, with only the grant that's shown.

No test checks the times above. That reported work is a fair measure of time is only seen in the benchmarks.
