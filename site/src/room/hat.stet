// Where questions are drawn from. The page leaves that to chance, and tests choose in its place.
import ./lessons { Drill }

pub port Hat {
  // Returns one of the tickets.
  draw(tickets: List<Drill>) -> Drill
}

pub data Chance {}

pub Chance is Hat {
  fn draw(self, tickets: List<Drill>) -> Drill { tickets[Random.below(tickets.size)] }
}

test "each ticket is drawn by one of the random numbers" with Hat = Chance {} {
  tickets: List<Drill> = [:do, :do, :re, :la]
  number = each(0..4)
  Random.below.answer_next(number)
  expect Hat.draw(tickets) == tickets[number] and Random.below.calls[0].args.n == 4
}
