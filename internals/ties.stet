// Lists a page that doesn't end part way through a tie.
//
// Listing one more than the most wanted would show where to end, but a huge tie would then be
// listed only to be held over. So the page grows in batches that double, and only grows further
// into a tie once a count has shown that all of it fits.

part of marking

// A page of up to this many takes one batch, and no count.
const first_batch = 32

pub fn Marking.list_keeping_ties(
  self,
  from: Int,
  radius: Int,
  most: Int,
  after: Nearest?,
) -> List<Nearest> fails NoSuchNode {
  proved require @is_sound()

  if most <= 0 { return @list_within(from, radius, most, after) }
  var asked = min(most, first_batch) + 1
  var entries = @list_within(from, radius, asked, after)
  while entries.size == asked {
    last = entries[asked - 1]
    nearer = entries.partition_point(entry => entry.distance < last.distance)

    // A tie that begins the page is never held over, since no later page would have more room.
    if nearer > 0 and (asked > most or nearer + @count_at(from, last.distance) > most) {
      entries.truncate(nearer)
      break
    }

    if asked > most {
      entries.truncate(most)
      break
    }

    batch = min(asked, most - asked + 1)
    entries.append(@list_within(from, radius, batch, last))
    asked += batch
  }

  entries
}

// How many marks are at exactly this distance.
fn Marking.count_at(self, from: Int, distance: Int) -> Int fails NoSuchNode {
  proved require @is_sound() and distance >= 0

  @count_within(from, distance) - @count_within(from, distance - 1)
}
