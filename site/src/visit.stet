// All of one guest's stays in a night, up to seven.
import ./hours { Time }

// `seconds` go by the bedroom's clock. `left_at` is when they last left, if they're out of bed.
pub data Visit { seconds: Int = 0, seconds_awake: Int where it >= 0 = 0, left_at: Time? = none }
