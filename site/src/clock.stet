// How a climb's ticks are told in seconds.
pub const ticks_per_second = 180.0

pub type Seconds = Decimal(1)

// A time, rounded as it's shown. It goes through text because `to_fixed` is the rounding that
// players know their times by. A Decimal's own would move some that lie halfway between two tenths,
// such as 5.85 s, which is just under that as a float.
pub fn shown_time(ticks: Int) -> Seconds {
  Seconds.read((F64(ticks) / ticks_per_second).to_fixed(1)) else panic("it has just one decimal")
}

pub fn seconds(ticks: Int) -> Text { "{shown_time(ticks)} s" }

// These are 5.85 s and 5.95 s.
expect seconds(1053) == "5.8 s" and seconds(1071) == "6.0 s"
