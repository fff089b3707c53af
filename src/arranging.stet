// Placing, moving, naming, reserving and deleting tables, and changing the hall's settings.
part of app

import ./guest { GuestId }
import ./hall { Pieces, Side }
import ./piece { Piece, Shape }
import ./tables { Table }
import ./words { tidy }

// Pieces that follow the cursor. The plan doesn't change until they're put down, so carrying one
// past another table unseats nobody.
pub data Carry { pieces: Pieces }

pub fn App.bring_in(edit self, shape: Shape) {
  // Putting it down can't replace a piece that's already in the hall.
  claim @carry is some(carry) and every id, _ in carry.pieces { not @plan.hall.pieces.has(id) }

  new_piece = Piece { shape, at: @cursor }
  @carry = Carry { pieces: Map.of_pairs([(@plan.hall.unused_id(), new_piece)]) }
}

// The table that has its top or one of its chairs at the cursor.
pub fn App.table_here(self) -> Table? { @plan.hall.tables.with_piece(try @piece_here()) }

fn App.piece_here(self) -> piece.PieceId? {
  @plan.hall.piece_at(@cursor) else @plan.hall.chair_at(@cursor)?.piece
}

pub fn App.pick_up_table(edit self) {
  joined = @table_here() else return @say("There's no table here.")
  @carry = Carry { pieces: @plan.hall.pieces.filter((id, _) => joined.pieces.has(id)) }
}

// Pulls one piece out of a joined table.
pub fn App.pick_up_piece(edit self) {
  here = @piece_here() else return @say("There's no table here.")
  @carry = Carry { pieces: @plan.hall.pieces.filter((id, _) => id == here) }
}

fn App.drag(edit self, count: Int, direction: Direction) {
  edit carry = @carry else return
  for id in carry.pieces.keys() { carry.pieces[id] = carry.pieces[id].moved(direction, count) }
}

pub fn App.turn_carried(edit self) {
  edit carry = @carry else return
  for id in carry.pieces.keys() { carry.pieces[id] = carry.pieces[id].turned(@cursor) }
}

pub fn App.resize_carried(edit self, change: Int) {
  edit carry = @carry else return
  [id] = carry.pieces.keys() else return @say("Resize one piece at a time. Press Esc, and then M.")
  carry.pieces[id] =
    carry.pieces[id].resized(change) else return @say("It doesn't come in that size.")
}

pub fn App.put_back(edit self) { @carry = none }

pub fn App.put_down(edit self) {
  carry = @carry else return
  changed = @plan.hall.with_pieces(carry.pieces) catch misfit { return @say(misfit.message) }
  @change_hall(changed)
}

// Deletes what's being carried, or else the whole table at the cursor.
pub fn App.delete_table(edit self) {
  if @carry is none { @pick_up_table() }
  carry = @carry else return
  @change_hall(@plan.hall.without_pieces(carry.pieces.keys()))
}

// Every piece gets the name, so it lasts as long as any of them does.
pub fn App.name_table(edit self, joined: Table, name: Str) {
  @mark_pieces(joined, part => Piece { ..part, name: tidy(name) })
}

// Reserves the table at the cursor, or frees it. Every piece is set, and keeps that if it's pulled
// out.
pub fn App.toggle_reserved(edit self) {
  joined = @table_here() else return @say("There's no table here.")
  is_reserved = not @plan.hall.is_reserved(joined)
  @mark_pieces(joined, part => Piece { ..part, is_reserved })
}

// Changes each of a table's pieces, in a way that leaves it where it stands.
fn App.mark_pieces(edit self, joined: Table, mark: fn(Piece) -> Piece) {
  marked = Map.of(joined.pieces, id => (id, mark(@plan.hall.pieces[id])))
  @change_hall(@plan.hall.with_pieces(marked) catch _ { panic("a mark takes no room") })
}

pub fn App.change_settings(edit self, width: Side, depth: Side, apart_cm: ApartCm) {
  @change_hall(Hall(width, depth, @plan.hall.pieces), apart_cm)
}

// The hall's distance can change in the same step.
fn App.change_hall(edit self, take changed: Hall, apart_cm: ApartCm? = none) {
  losers = @unseated_by(changed)
  if not losers.is_empty() { @say("Unseated {@plan.names(losers)}. Press z to undo.") }
  var next = @plan.value
  next.set_hall(changed)
  if apart_cm is some(cm) { next.set_apart_cm(cm) }
  @carry = none
  @commit(next)
}

// The guests who would have no seat in that hall.
pub fn App.unseated_by(self, changed: Hall) -> List<GuestId> {
  claim every id: GuestId {
    result.has(id) == (@plan.seats.has(id) and not @plan.seats_in(changed).has(id))
  }

  kept = @plan.seats_in(changed)
  @plan.seats.keys().filter(id => not kept.has(id))
}
