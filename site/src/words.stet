// How times are written for the player.
import ./rules/clock { time_of_day }

pub const day_names: List<Text> = [
  "Monday", "Tuesday", "Wednesday", "Thursday", "Friday", "Saturday", "Sunday",
]

pub fn clock_time(minute: Int) -> Text {
  time = time_of_day(minute)
  "{(time / 60).zero_pad(2)}:{(time % 60).zero_pad(2)}"
}

pub fn duration(minutes: Int) -> Text {
  if minutes < 60 { "{minutes}m" } else { "{minutes / 60}h {(minutes % 60).zero_pad(2)}m" }
}

pub fn shift(minutes: Int) -> Text {
  if minutes == 0 { return "no change" }
  "{duration(minutes.abs())} {if minutes < 0 { "earlier" } else { "later" }}"
}

expect [-5, 0, 61].map(shift) == ["5m earlier", "no change", "1h 01m later"]
expect [0, 545, 1439, 1500, -60].map(clock_time) == ["00:00", "09:05", "23:59", "01:00", "23:00"]
expect [0, 59, 60, 125].map(duration) == ["0m", "59m", "1h 00m", "2h 05m"]
