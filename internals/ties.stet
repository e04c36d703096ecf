// Lists a page that doesn't end part way through a tie.
//
// Listing one more than the most wanted would show where to end, but a huge tie would then be
// listed only to be held over. So the page grows in batches that double, and only grows further
// into a tie once a count has shown that all of it fits.

part of marking

// A page of up to this many takes one batch, and no count.
pub const first_batch = 32

pub fn Marking.list_keeping_ties(
  self,
  from: Int,
  radius: Int,
  most: Int,
  after: Nearest?,
) -> List<Nearest> fails NoSuchNode {
  spec overhead = search_overhead(@index.tree.size())
  proved require @is_sound()
  claim succeeds == @index.tree.has(from)
  claim succeeds or fails NoSuchNode { node: from }
  claim if succeeds { @is_page_keeping_ties(from, radius, most, after, result) }
  claim if succeeds {
    batches = log2(result.size) + 1
    KeySets.first_from.calls.size <= 2 * result.size + first_batch + 1 + batches * overhead
      and CellMarks.keys_between.calls.size <= batches
      and Marking.count_within.calls.size <= 2 * batches
  }

  claim never panics
  claim terminates

  if most <= 0 { return @list_within(from, radius, most, after) }

  // The batches ask for at most one entry past the page, which is enough to show where it ends.
  var asked = min(most, first_batch) + 1
  var entries = @list_within(from, radius, asked, after)

  // The entries before the latest batch are sure to stay.
  spec var kept = 0
  spec var batches = 1
  while entries.size == asked {
    invariant @is_page(from, radius, asked, after, entries)

    // The batches at most double, and stop one entry past the page.
    invariant 0 <= kept <= entries.size <= asked <= most + 1 and kept < asked
    invariant asked <= max(2 * kept, first_batch + 1)
    invariant kept == 0
      or @stays(from, radius, most, after, entries[0].distance, entries[kept - 1].distance)
    invariant 1 <= batches <= log2(kept) + 1 and (asked > most or batches <= log2(asked))
    invariant KeySets.first_from.calls.size <= entries.size + batches * overhead
    invariant CellMarks.keys_between.calls.size <= batches
    invariant Marking.count_within.calls.size <= 2 * batches - 2
    decreases most + 1 - asked

    if @page_end(from, proof_only(radius), most, proof_only(after), entries) is some(end) {
      proof halving.logs_keep_order(kept, end)
      entries.truncate(end)
      return entries
    }

    batch = min(asked, most - asked + 1)
    more = @list_within(from, radius, batch, entries[asked - 1])
    proof pages_join(self, from, radius, after, entries, batch, more)
    entries.append(more)
    spec kept = asked
    spec batches += 1
    asked += batch
  }

  proof halving.logs_keep_order(kept, entries.size)
  entries
}

// How many of the entries so far make the page, or none if they all stay and it may go on. That
// depends on the tie at their end.
inline fn Marking.page_end(
  self,
  from: Int,
  radius: ProofOnly<Int>,
  most: Int,
  after: ProofOnly<Nearest?>,
  entries: [Nearest],
) -> Size? fails NoSuchNode {
  proved require @is_sound() and @index.tree.has(from) and most > 0 and 0 < entries.size <= most + 1
  proved require @is_page(from, radius, entries.size, after, entries)
  claim succeeds
    and if result is some(end) {
      end < entries.size
        and @is_page_keeping_ties(from, radius, most, after, entries[..end])
        and (end == most or every i in end..entries.size {
          not @stays(from, radius, most, after, entries[0].distance, entries[i].distance)
        })
    } else {
      entries.size <= most
        and @stays(
          from,
          radius,
          most,
          after,
          entries[0].distance,
          entries[entries.size - 1].distance,
        )
    }

  claim Marking.count_within.calls.size <= 2
  claim never panics

  distance = entries[entries.size - 1].distance
  tie_start = entries.partition_point(entry => entry.distance < distance)
  proof the_last_tie_is_counted(self, from, radius, after, entries, tie_start)

  // Once we've seen one entry past the page, it takes no count to know that its tie doesn't fit.
  is_past_page = entries.size > most

  // A tie that begins the page is never held over, since no later page would have more room.
  if tie_start == 0 {
    if not is_past_page { return none }
    proof a_tie_is_split(self, from, radius, most, after, entries)
    return most
  }

  fits = not is_past_page and tie_start + @count_at(from, distance) <= most
  if fits { return none }
  proof a_tie_is_held_over(self, from, radius, most, after, entries, tie_start)
  tie_start
}

// How many marks are at exactly this distance.
fn Marking.count_at(self, from: Int, distance: Int) -> Int fails NoSuchNode {
  proved require @is_sound() and @index.tree.has(from) and distance >= 0
  claim succeeds and result == @within(from, distance) - @within(from, distance - 1)
  claim succeeds and result <= @index.tree.size()
  claim Marking.count_within.calls.size == 2
  claim never panics

  @count_within(from, distance) - @count_within(from, distance - 1)
}

// How many of the wanted marks are no farther than a distance.
pub spec fn Marking.wanted_through(
  self,
  from: Int,
  radius: Int,
  after: Nearest?,
  distance: Int,
) -> Int {
  range_list(0, @index.tree.size()).count(
    node => @is_wanted(from, radius, after, node) and @index.tree.walk(from, node) <= distance
  )
}

// Whether these are the first of the wanted marks, and end where a page that keeps ties should.
pub spec fn Marking.is_page_keeping_ties(
  self,
  from: Int,
  radius: Int,
  most: Int,
  after: Nearest?,
  page: [Nearest],
) -> Bool {
  opaque
  page.size <= max(most, 0)
    and @is_page(from, radius, page.size, after, page)
    and every node in 0..@index.tree.size() {
      distance = @index.tree.walk(from, node)
      not @is_wanted(from, radius, after, node)
        or (any entry in page { entry.node == node })
        or (page.size >= most and every entry in page { entry.distance == distance })
        or (page.size > 0
          and (every entry in page { entry.distance < distance })
          and @wanted_through(from, radius, after, distance) > most)
    }
}
