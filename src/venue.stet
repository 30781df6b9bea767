// The venues of the tour, in order. The speaker is watching in all of them.

// How many ticks each of the speaker's steps takes.
pub type Stride = Int where 3 <= it <= 5

// `talk_time` is in ticks.
pub table Venue | title: Str    | stride_time: Stride | talk_time: Size {
  flow_summit   | "Flow Summit" | 3                   | 1200
}
