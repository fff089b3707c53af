import ./guest { Details }
import ./piece { Piece }
import ./samples { ann, bob, cat, invited, long, named, round, seat_at, squares_of }

fn two_rounds(names: Str) -> Plan { invited([round(3, 3), round(9, 3)], names) }

fn set_group(edit draft: Plan, first_name: Str, group: Str) {
  id = named(draft, first_name)
  draft.put_guest(id, Guest(Details { ..draft.guests[id].details, group }))
}

fn squares_after(before: Plan) -> List<(Int, Int)?> { squares_of(seat_the_rest(before).seated) }

const six: Str = "Ann Lee, Bob Lee, Cat Lee, Dan Moss, Eva Moss, Fay Dunn"

test "the larger parties go first, each to the emptiest table" {
  expect squares_after(two_rounds(six)) == [(1, 2), (2, 1), (4, 1), (7, 2), (8, 1), (10, 1)]
}

test "a party joins somebody of its group" {
  var before = two_rounds(six)
  set_group(edit before, "Bob", "Choir")
  set_group(edit before, "Dan", "choir")
  expect squares_after(before) == [(1, 2), (2, 1), (4, 1), (5, 2), (5, 4), (7, 2)]
}

test "a party starts where nobody is too near, or stays unseated" {
  var before = invited([round(3, 3), round(8, 3)], "Ann Lee, Dan Moss, Eva Moss")
  (dan, eva) = (named(before, "Dan"), named(before, "Eva"))
  seat_at(edit before, ann, 5, 2)
  before.set_feud(ann, dan, true)
  expect squares_after(before) == [(5, 2), (10, 2), (10, 4)]

  before.set_apart_cm(400)
  expect seat_the_rest(before)
    == Draft { seated: before, left_over: [(dan, :too_near), (eva, :too_near)] }
}

test "a guest sits beside their household, even around the end of the table's order" {
  var before = two_rounds("Ann Lee, Bob Lee, Gus Orr")
  seat_at(edit before, ann, 1, 2)
  seat_at(edit before, named(before, "Gus"), 2, 1)
  expect squares_after(before) == [(1, 2), (1, 4), (2, 1)]
}

test "a foe at a reserved table is still kept apart from" {
  var before =
    invited([Piece { ..round(3, 3), is_reserved: true }, round(8, 3)], "Ann Lee, Dan Moss")
  seat_at(edit before, ann, 5, 2)
  before.set_feud(ann, named(before, "Dan"), true)
  expect squares_after(before) == [(5, 2), (10, 2)]
}

test "two of one party who are kept apart get a start that parts them, if there is one" {
  var before = invited([long(2, 2, 6)], "Ann Lee, Bob Lee, Cat Lee")
  before.set_feud(ann, cat, true)
  expect seat_the_rest(before).left_over == [(ann, :too_near), (bob, :too_near), (cat, :too_near)]

  before.set_apart_cm(130)
  expect squares_after(before) == [(6, 1), (7, 1), (8, 2)]
}

test "a warning that's there already stops nobody" {
  var before = two_rounds("Ann Lee, Bob Lee, Cat Lee")
  seat_at(edit before, ann, 2, 1)
  seat_at(edit before, bob, 4, 1)
  before.set_feud(ann, bob, true)
  expect squares_after(before) == [(2, 1), (4, 1), (1, 2)]
}

test "with no tables there's no room" {
  expect seat_the_rest(invited([], "Bob Moss, Ann Lee")).left_over
    == [(GuestId(2), :no_room), (GuestId(1), :no_room)]
}
