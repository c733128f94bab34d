// The twelve weeks, and what each one brings.
import bytes { Bytes }
import ./world { Place }

pub const last_week = 12
pub const outings_per_week = 2
pub const treats_per_week = 10

pub type Week = Int where 1 <= it <= last_week

pub type Calendar {
  pub readonly week: Week = 1,
  pub readonly outings_left: Size = outings_per_week,
}

pub Calendar is Bytes

pub fn Calendar.new() -> Calendar { Calendar {} }

// All the treats that the player has been given so far, including those that are eaten.
pub fn Calendar.treats_supplied(self) -> Int { @week * treats_per_week }

pub fn Calendar.is_open(self, place: Place) -> Bool { place.first_week <= @week }

// The trainer comes at the start of every second week, and stays until its first outing.
pub fn Calendar.is_trainer_due(self) -> Bool {
  @week % 2 == 0 and @outings_left == outings_per_week
}

pub fn Calendar.use_outing(edit self) {
  require @outings_left > 0

  @outings_left -= 1
}

pub fn Calendar.next_week(edit self) {
  require @week < last_week

  @week += 1
  @outings_left = outings_per_week
}

test "the world widens as the puppy grows, but the park is kept for the walk" {
  var calendar = Calendar()
  expect Place.all.filter(place => calendar.is_open(place)) == [:kitchen, :lounge]
  for _ in 1..last_week { calendar.next_week() }
  expect Place.all.filter(place => not calendar.is_open(place)) == [:park]
  expect calendar.treats_supplied() == 120
}

test "each place opens in its week, and the trainer comes in the even ones" {
  var calendar = Calendar(), open = List<Int>(), visits = List<Int>()
  for week in 1..=last_week {
    open.push(Place.all.count(place => calendar.is_open(place)))
    if calendar.is_trainer_due() { visits.push(week) }
    if week < last_week { calendar.next_week() }
  }

  expect open == [2, 3, 3, 4, 4, 5, 5, 6, 6, 6, 6, 6]
  expect visits == [2, 4, 6, 8, 10, 12]
}
