import ./piece { PieceId }
import ./printouts
import ./samples { ann, bob, cat, dan, hall_of, long, plan_in, seat_at }

fn counted(plan: Plan) -> List<(Text, Int)> { lines_for(plan, plan.seats.keys()) }

test "meals are counted for the seated, however they're spelled" {
  var plan = plan_in(hall_of([long(1, 1), long(8, 1)]))
  expect counted(plan) == []

  seat_at(edit plan, dan, 1, 0)
  seat_at(edit plan, cat, 2, 0)
  seat_at(edit plan, ann, 8, 0)
  seat_at(edit plan, bob, 9, 0)
  expect counted(plan) == [("Beef", 1), ("Fish", 2), ("Not chosen", 1)]

  plan.set_hall(plan.hall.without_pieces([PieceId(2)]))
  expect counted(plan) == [("Fish", 1), ("Not chosen", 1)]
}

test "an apostrophe or a typed \"not chosen\" doesn't give a meal a second line" {
  var plan = Plan(hall_of([long(1, 1, 4)]))
  for index, meal in ["Child's plate", "Child’s plate", "not chosen", ""] {
    samples.add_guest(edit plan, "Guest", "{index}", meal: meal)
    seat_at(edit plan, GuestId(index + 1), index + 1, 0)
  }

  expect printouts.text(plan, :meals) == """
    MEAL COUNTS

    Child's plate ........................................ 2
    Not chosen ........................................... 2
    Total seated ......................................... 4

    Table 1
      Child's plate ...................................... 2
      Not chosen ......................................... 2

    """
}

// One of these meals, as somebody might type it.
data Order { meal: Choice, apostrophe: Apostrophe, is_upper: Bool, is_seated: Bool }
type Choice = Int where 0 <= it <= 4
type Apostrophe = Int where 0 <= it <= 2

const menu: [Str; 5] = ["Child's plate", "Childs plate", "Mac 'n' cheese", "Not chosen", ""]

fn Order.typed(self) -> Text {
  typed = menu[@meal].replace("'", ["'", "‘", "’"][@apostrophe])
  if @is_upper { typed.upper_ascii() } else { typed }
}

test "however it's typed, a meal has one line, with all who chose it" (drawn: [Order; 8]) {
  var plan = Plan(hall_of([long(1, 1, 8)]))
  for index, order in drawn {
    samples.add_guest(edit plan, "Guest", "{index}", meal: order.typed())
    if order.is_seated { seat_at(edit plan, GuestId(index + 1), index + 1, 0) }
  }

  var expected = Lines()
  for meal in 0..3 {
    first = drawn.first_where(order => order.meal == meal) else continue
    expected.push((first.typed(), drawn.count(order => order.is_seated and order.meal == meal)))
  }

  expected.push(("Not chosen", drawn.count(order => order.is_seated and order.meal >= 3)))
  expect counted(plan) == expected.filter(line => line.1 > 0)
}
