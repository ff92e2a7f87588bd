// Makes up a household's log, for trying the program and for its tests.
import random
import ./stamps { Stamp, Style }

const minute = 60
const hour = 3600
const seconds_per_day = 86_400
const first_day = 739_251  // 2024-01-01, a Monday, in days since the year 0.

// Each room's light comes on with motion after dark, and goes off this long after the last motion.
table Room | timeout: Int | visits_per_day: Int {
  hall     | 120          | 24
  kitchen  | 300          | 12
  bathroom | 180          | 8
  stairs   | 45           | 14
  workshop | 600          | 3
}

data Entry { second: Int, text: Text }

type Day { number: Int, rng: random.Rng, entries: List<Entry> = [] }

// Returns the lines of one day, counted from 0. Everyone is asleep by its end.
pub fn day_of_log(number: Size) -> List<u8> {
  var day = Day { number, rng: random.stream(1, number) }
  is_weekend = number % 7 >= 5
  wakes = if is_weekend { 8 * hour + 30 * minute } else { 6 * hour + 45 * minute }
  dusk = 19 * hour - 60 * days_from_midsummer(number)

  day.add(6 * hour, "heating on")
  day.add(22 * hour + 30 * minute, "heating off")
  day.add(wakes, "alarm_clock ring")
  day.switch_on("kettle", wakes + day.rng.between(4 * minute, 6 * minute), 150, 160)
  day.add(dusk + day.rng.between(-90, 90), "porch_light on")
  day.add(23 * hour, "porch_light off")

  for room in Room.all { day.use_room(room, wakes, dusk) }
  for _ in 0..day.rng.between(2, 8) { day.open_door("front_door", day.waking_time(wakes)) }
  for _ in 0..day.rng.between(8, 20) { day.open_door("fridge_door", day.waking_time(wakes)) }
  if day.rng.chance(0.4) { day.switch_on("washer", day.waking_time(wakes), 5400, 5400) }
  if day.rng.chance(0.3) { day.add(day.waking_time(wakes), "doorbell ring") }
  day.text()
}

fn days_from_midsummer(day: Size) -> Int { ((day + 10) % 365 - 182).abs() }

fn Day.add(edit self, second: Int, text: Str) { @entries.push(Entry { second, text }) }

fn Day.waking_time(edit self, wakes: Int) -> Int { @rng.between(wakes, 22 * hour) }

fn Day.switch_on(edit self, device: Str, second: Int, shortest: Int, longest: Int) {
  @add(second, "{device} on")
  @add(second + @rng.between(shortest, longest), "{device} off")
}

fn Day.open_door(edit self, door: Str, second: Int) {
  @add(second, "{door} open")
  @add(second + @rng.between(3, 18), "{door} closed")
}

fn Day.use_room(edit self, room: Room, wakes: Int, dusk: Int) {
  var motions = List<Int>()
  for _ in 0..room.visits_per_day {
    var second = @waking_time(wakes)
    motions.push(second)
    while @rng.chance(0.6) {
      second += @rng.between(8, 40)
      motions.push(second)
    }
  }

  motions.sort()
  var goes_off: Int? = none
  for second in motions {
    if goes_off is some(due) and due <= second {
      @add(due, "{room.name}_light off")
      goes_off = none
    }

    @add(second, "{room.name}_motion detected")
    is_dark = room is :hall | :bathroom or second >= dusk
    if goes_off is none and is_dark { @add(second, "{room.name}_light on") }
    if goes_off is not none or is_dark { goes_off = second + room.timeout }
  }

  if goes_off is some(due) { @add(due, "{room.name}_light off") }
}

fn Day.text(self) -> List<u8> {
  style = Style { separator: 'T', places: 0, zone: [0; 6], zone_size: 0 }
  midnight = (first_day + @number) * seconds_per_day
  var text = List<u8>()
  for entry in @entries.sorted_by(entry => entry.second) {
    Stamp { millis: (midnight + entry.second) * 1000, nanos: 0, style }.write(edit text)
    text.extend(" {entry.text}\n")
  }

  text
}
