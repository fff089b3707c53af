import ./piece { PieceId }
import ./printouts
import ./samples { ann, bob, cat, dan, hall_of, long, plan_in, seat_at }

fn counted(party: Plan) -> List<(Text, Int)> { lines_for(party, party.seats.keys()) }

test "meals are counted for the seated, however they're spelled" {
  var party = plan_in(hall_of([long(1, 1), long(8, 1)]))
  expect counted(party) == []

  seat_at(edit party, dan, 1, 0)
  seat_at(edit party, cat, 2, 0)
  seat_at(edit party, ann, 8, 0)
  seat_at(edit party, bob, 9, 0)
  expect counted(party) == [("Beef", 1), ("Fish", 2), ("Not chosen", 1)]

  party.set_hall(party.hall.without_pieces([PieceId(2)]))
  expect counted(party) == [("Fish", 1), ("Not chosen", 1)]
}

test "an apostrophe or a typed \"not chosen\" doesn't give a meal a second line" {
  var party = Plan(hall_of([long(1, 1, 4)]))
  for index, meal in ["Child's plate", "Child’s plate", "not chosen", ""] {
    samples.add_guest(edit party, "Guest", "{index}", meal: meal)
    seat_at(edit party, GuestId(index + 1), index + 1, 0)
  }

  expect printouts.text(party, :meals) == """
    MEAL COUNTS

    Child's plate ........................................ 2
    Not chosen ........................................... 2
    Total seated ......................................... 4

    Table 1
      Child's plate ...................................... 2
      Not chosen ......................................... 2

    """
}
