// When each box is collected, unloaded and returned.
import ./calendar { Day, days, latest_start }
import ./plan { Plan, last_booked_day }

pub type Journey {
  pub readonly discharged: Day,
  pub readonly collected: Day,
  pub readonly unloaded: Day,
  pub readonly returned: Day,
}
  // No box goes back before it's unloaded.
  claim @discharged <= @collected <= @unloaded < @returned

// Whether the box stands full in the yard on the night after `day`.
pub fn Journey.is_in_yard(self, day: Day) -> Bool { @collected <= day < @unloaded }

pub type Schedule {
  pub readonly plan: Plan,
  pub readonly journeys: List<Journey>,
  pub readonly first_day: Day,
  pub readonly last_day: Day,
}
  claim @journeys.size <= @plan.boxes
  claim @plan.due + @plan.delay <= @first_day <= @last_day
  claim every box in @journeys { box.discharged == @first_day and box.returned <= @last_day }
  // The bill stops on the day that the last box is back.
  claim @last_day == (@journeys.last()?.returned else @first_day)
  // Past the last date that can be closed or booked, each box adds at most two weeks.
  claim @last_day <= last_booked_day + 14 * @journeys.size
  // Nothing moves on a closed day.
  claim @plan.calendar.terminal.is_open(@first_day)
  claim every box in @journeys {
    @plan.calendar.terminal.is_open(box.collected)
      and @plan.calendar.warehouse.is_open(box.collected)
      and @plan.calendar.warehouse.is_open(box.unloaded)
      and @plan.calendar.warehouse.is_open(box.returned)
      and @plan.calendar.terminal.is_open(box.returned)
  }
  // No day's capacity is exceeded.
  claim every day: Day {
    @journeys.count(box => box.collected == day) <= @plan.trucks_on(day)
  }
  claim every day: Day {
    @journeys.count(box => box.unloaded == day) <= @plan.unloading
  }
  claim every day: Day {
    @journeys.count(box => box.returned == day) <= @plan.trucks_on(day)
  }
  claim every day: Day {
    @journeys.count(box => box.is_in_yard(day)) <= @plan.yard_places
  }
  // Boxes go in turn, and none waits for a day on which it could have moved.
  claim every day in @plan.due + @plan.delay..@first_day {
    not @plan.calendar.terminal.is_open(day)
  }
  claim every later in 0..@journeys.size {
    every earlier in 0..later { follows(@journeys[later], @journeys[earlier]) }
  }
  claim every box in @journeys {
    every day in box.discharged..box.collected { cannot_collect(@plan, @journeys, day) }
  }
  claim every box in @journeys {
    every day in box.collected..box.unloaded { cannot_unload(@plan, @journeys, day) }
  }
  claim every box in @journeys {
    every day in box.unloaded + 1..box.returned { cannot_return(@plan, @journeys, day) }
  }

spec fn follows(box: Journey, ahead: Journey) -> Bool {
  box.collected >= ahead.collected
    and box.unloaded >= ahead.unloaded
    and box.returned >= ahead.returned
}

spec fn cannot_collect(plan: Plan, boxes: [Journey], day: Day) -> Bool {
  is_yard_full = boxes.count(box => box.is_in_yard(day)) >= plan.yard_places
  is_either_closed(plan, day)
    or boxes.count(box => box.collected == day) >= plan.trucks_on(day)
    or (is_yard_full and cannot_unload(plan, boxes, day))
}

spec fn cannot_unload(plan: Plan, boxes: [Journey], day: Day) -> Bool {
  not plan.calendar.warehouse.is_open(day)
    or boxes.count(box => box.unloaded == day) >= plan.unloading
}

spec fn cannot_return(plan: Plan, boxes: [Journey], day: Day) -> Bool {
  is_either_closed(plan, day) or boxes.count(box => box.returned == day) >= plan.trucks_on(day)
}

spec fn is_either_closed(plan: Plan, day: Day) -> Bool {
  not plan.calendar.terminal.is_open(day) or not plan.calendar.warehouse.is_open(day)
}

// A day after `day` that's sure to be open and to have trucks, so that no search goes past it.
spec fn free_day_after(plan: Plan, day: Int) -> Int {
  require day <= latest_start

  plan.calendar.open_day_after(max(day, last_booked_day))
}

// Books the boxes in turn, each on the earliest days that those before it have left free.
pub fn Schedule.new(plan: Plan) -> Schedule {
  claim identical(result.plan, plan) and result.journeys.size == plan.boxes
  claim never panics
  claim terminates

  first_day = plan.discharge_day()
  var schedule = Schedule { plan, journeys: [], first_day, last_day: first_day }
  for _ in 0..plan.boxes { schedule.book_next() }
  schedule
}

fn Schedule.book_next(edit self) {
  require @journeys.size < @plan.boxes
  claim identical(@plan, old @plan) and @journeys.size == old @journeys.size + 1

  (collected, unloaded) = @find_delivery()
  returned = @first_day_to(:send_back, unloaded + 1)
  @journeys.push(Journey { discharged: @first_day, collected, unloaded, returned })
  @last_day = max(@last_day, returned)
}

// The days on which to collect a box and to unload it. It stays at the terminal until there's a
// truck for it, and a place in the yard for any nights that it would then have to wait.
fn Schedule.find_delivery(self) -> (Day, Day) {
  claim @first_day <= result.0 <= result.1 <= free_day_after(@plan, @last_day)
  claim @has_room_to(:collect, result.0) and @has_room_to(:unload, result.1)
  claim every day in result.0..result.1 { @boxes_in_yard(day) < @plan.yard_places }
  claim every box in @journeys { box.collected <= result.0 and box.unloaded <= result.1 }
  claim every day in @first_day..result.0 { cannot_collect(@plan, @journeys, day) }
  claim every day in result.0..result.1 { cannot_unload(@plan, @journeys, day) }

  // No box overtakes another, so the search can start from the days of the one before.
  var collected = @journeys.last()?.collected else @first_day
  var unloaded = @journeys.last()?.unloaded else @first_day
  loop {
    decreases free_day_after(@plan, @last_day) - collected
    invariant max(collected, unloaded) <= free_day_after(@plan, @last_day)
    invariant every box in @journeys { box.collected <= collected and box.unloaded <= unloaded }
    invariant every day in @first_day..collected { cannot_collect(@plan, @journeys, day) }
    invariant every day in collected..unloaded { cannot_unload(@plan, @journeys, day) }

    collected = @first_day_to(:collect, collected)
    unloaded = @first_day_to(:unload, max(collected, unloaded))
    if @has_yard_place(collected, unloaded) { return (collected, unloaded) }
    collected += 1
  }
}

type Move = collect | unload | send_back

fn Schedule.first_day_to(self, move: Move, from: Day) -> Day {
  proved require from <= latest_start
  claim result <= free_day_after(@plan, max(from - 1, @last_day))
  claim result >= from and @has_room_to(move, result)
  claim every day in from..result { not @has_room_to(move, day) }

  // Nothing is booked after the last day, so an open day then is sure to have room.
  prove @has_room_to(move, free_day_after(@plan, max(from - 1, @last_day)))

  var day = from
  while not @has_room_to(move, day) {
    invariant day <= free_day_after(@plan, max(from - 1, @last_day))

    day += 1
  }

  day
}

fn Schedule.has_room_to(self, move: Move, day: Day) -> Bool {
  match move {
    :collect => @plan.calendar.allows(:hauling, day) and @collections(day) < @plan.trucks_on(day)
    :unload => @plan.calendar.allows(:unloading, day) and @unloadings(day) < @plan.unloading
    :send_back => @plan.calendar.allows(:hauling, day) and @returns(day) < @plan.trucks_on(day)
  }
}

fn Schedule.has_yard_place(self, collected: Day, unloaded: Day) -> Bool {
  proved require every box in @journeys { box.collected <= collected }

  claim if result {
    every day in collected..unloaded { @boxes_in_yard(day) < @plan.yard_places }
  }

  // No other box comes later, so the yard is at its fullest on the first night.
  claim result or (collected < unloaded and @boxes_in_yard(collected) >= @plan.yard_places)

  for day in collected..unloaded {
    if @boxes_in_yard(day) >= @plan.yard_places { return false }
  }

  true
}

pub fn Schedule.days(self) -> List<Day> { days(@first_day, @last_day) }

pub fn Schedule.collections(self, day: Day) -> Int { @journeys.count(box => box.collected == day) }
pub fn Schedule.unloadings(self, day: Day) -> Int { @journeys.count(box => box.unloaded == day) }
pub fn Schedule.returns(self, day: Day) -> Int { @journeys.count(box => box.returned == day) }
pub fn Schedule.boxes_in_yard(self, day: Day) -> Int { @journeys.count(box => box.is_in_yard(day)) }

// One round trip can take an empty box back and bring a full one out.
pub fn Schedule.trips(self, day: Day) -> Int {
  claim result <= @plan.trucks_on(day)

  max(@collections(day), @returns(day))
}
