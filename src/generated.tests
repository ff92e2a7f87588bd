// Generated logs for tests. Random bytes hardly ever start with a time.
import ./stamps { Stamp, Style }

pub type Jump = ahead(u8) | ahead_millis(u16) | back(u16) | to(stamps.Millis)

pub table Zone | text: Str {
  local        | ""
  utc          | "Z"
  east         | "+01:00"
}

pub table Ending | text: Str {
  light_on       | " hall_light on\n"
  tabbed         | "\thall_light\ton\n"
  light_off      | " hall_light off\n"
  door           | ",door,open\r\n"
  bare           | "\n"
  unfinished     | " bell"
}

pub type Line =
  | event(
    jump: Jump,
    nanos: stamps.Nanos,
    has_comma: Bool,
    places: stamps.Places,
    zone: Zone,
    ending: Ending,
  )
  | other(List<u8>)

pub fn log_text(lines: [Line]) -> List<u8> {
  var text = List<u8>(), millis = 740_000 * stamps.millis_per_day
  for line in lines {
    match line {
      :other(bytes) => text.extend(bytes)
      :event(jump, nanos, has_comma, places, zone, ending) => {
        millis = match jump {
          :ahead(seconds) => min(millis + Int(seconds) * 1000, stamps.max_millis)
          :ahead_millis(step) => min(millis + step, stamps.max_millis)
          :back(seconds) => max(millis - Int(seconds) * 1000, 0)
          :to(time) => time
        }

        mark: u8 = if has_comma { ',' } else { '.' }
        style = Style { separator: 'T', mark, places, zone: [0; 6], zone_size: 0 }
        Stamp { millis, nanos, style }.write(edit text)
        text.extend(zone.text)
        text.extend(ending.text)
      }
    }
  }

  text
}
