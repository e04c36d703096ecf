// The index's one special case: a hub, and its echoes.
//
// A center is kept in a cell with some of its small branches. If it has other branches, those are
// divided between two opposite sides, and its own cell is a *hub*. Both sides have to face the hub,
// so it's put on both. Those are its last two stops.
//
// A hub is therefore opposite itself, as no other cell is. Besides the marks of other cells, each
// of its last two stops offers it an *echo* of each of its own. An echo's distance is by way of the
// center, so it's never less than the mark's true one. A query gets its own cell's marks from that
// cell, so it wants no echoes:
// - The nearest mark needs no care, since an echo can't beat its mark.
// - A count subtracts the echoes that are in range, once for each echoing stop.
// - A list drops each echo that it comes to.

part of index

// Each of a hub's marks is echoed by two stops.
pub const max_echoes = 2 * max_cell_size

// How many of a cell's stops echo. They're its last ones.
pub inline fn Cell.echo_stop_count(self) -> Int { 2 * Int(@is_hub) }

// How many pairs of opposite sides a cell has stops on. Only a hub's echoing stops share a pair.
inline fn Cell.pair_count(self) -> u8 { @stop_count - u8(@is_hub) }

// Whether a mark that a cell's stop i has offered is an echo. `number` is that cell's.
pub inline fn Index.is_echo(self, number: u32, cell: Cell, i: Int, mark: u32) -> Bool {
  cell.is_hub
    and cell.stop_count - cell.echo_stop_count() <= i < cell.stop_count
    and @labels[mark].cell == number
}

// The proofs say the same in their own terms.

// Whether a node's stop i echoes.
pub spec fn Index.is_echo_stop(self, node: u32, i: Int) -> Bool {
  @cell_at(node).is_hub and @stops_at(node).size - 2 <= i < @stops_at(node).size
}

// Whether a node's stop i would echo a mark.
pub spec fn Index.echoes(self, from: u32, i: Int, mark: u32) -> Bool {
  @is_echo_stop(from, i) and @cell_of(mark) == @cell_of(from)
}

pub spec fn Index.echo_distance(self, from: u32, mark: u32) -> Int {
  @point(from).address.at_level(0) + @point(mark).address.at_level(0)
}
