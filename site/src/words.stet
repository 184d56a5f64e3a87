// How times are written.
import ./record { tenths_a_second }

// As in "12.3".
pub fn tenths(time: Int) -> Text { "{time / tenths_a_second}.{time % tenths_a_second}" }

// As in "12.3 s".
pub fn seconds(time: Int) -> Text { "{tenths(time)} s" }

expect [seconds(0), seconds(9), seconds(1203)] == ["0.0 s", "0.9 s", "120.3 s"]
