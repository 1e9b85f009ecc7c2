// The dirty flags, which are all that the collector learns of the program's writes.
//
// This stands in for the hardware and the operating system. Like them, it can list the pages whose
// flags are set, so finding those takes no longer in a large heap.

pub type DirtyPages { flags: List<Bool>, queue: Deque<u32> }
  // A page is waiting for a rescan, once, exactly when its flag is set.
  claim every i in 0..@queue.size { @queue[i] < @flags.size and @flags[@queue[i]] }
  claim every page in 0..@flags.size {
    if @flags[page] {
      any queued in @queue { queued == page }
    }
  }
  claim every i in 0..@queue.size {
    every j in 0..i { @queue[i] != @queue[j] }
  }

pub fn DirtyPages.new(pages: Size) -> DirtyPages {
  claim result.count() == 0 and result.pages() == pages

  DirtyPages { flags: List.filled(pages, false), queue: Deque() }
}

pub spec fn DirtyPages.pages(self) -> Int { @flags.size }

pub fn DirtyPages.count(self) -> Size {
  claim result <= @pages()
  claim (result == 0) == every page: Int { not @has(page) }

  proof pigeonhole_in_range(@queue.items(), page => page, 0, @flags.size)
  @queue.size
}

pub fn DirtyPages.has(self, page: Int) -> Bool { 0 <= page < @flags.size and @flags[page] }

pub fn DirtyPages.add(edit self, page: u32) {
  claim every other: Int { @has(other) == (other == page or (old self).has(other)) }
  claim @count() == (old self).count() + Int(not (old self).has(page))
  claim @pages() == (old self).pages()

  if @flags[page] { return }
  @flags[page] = true
  @queue.push_back(page)
}

// Returns the page that has been dirty for longest. This is the only way to get a page to rescan,
// so its flag is always clear before the rescan begins.
pub fn DirtyPages.take_oldest(edit self) -> u32? {
  claim @pages() == (old self).pages()
  claim if result is some(page) {
    (old self).has(page)
      and @count() == (old self).count() - 1
      and every other: Int { @has(other) == (other != page and (old self).has(other)) }
  } else {
    @count() == 0 and every page: Int { not (old self).has(page) and not @has(page) }
  }

  page = try @queue.pop_front()
  prove every i in 0..@queue.size { @queue[i] == (old @queue)[i + 1] and @queue[i] != page }
  @flags[page] = false
  page
}
