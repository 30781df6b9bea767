// The venues of the tour, in order. The speaker is watching in all of them.

// How many ticks each of the speaker's steps takes.
pub type Stride = Int where 3 <= it <= 5

// `talk_time` is in ticks, and the briefing gives it in words.
pub table Venue | title: Str | stride_time: Stride | talk_time: Size | talk_time_in_words: Str
    | has_audience: Bool | has_camera: Bool {
  rehearsal   | "Rehearsal"   | 5 | 1800 | "three minutes"          | false | false
  town_hall   | "Town Hall"   | 5 | 1800 | "three minutes"          | true  | false
  trade_fair  | "Trade Fair"  | 4 | 1500 | "two and a half minutes" | true  | true
  flow_summit | "Flow Summit" | 3 | 1200 | "two minutes"            | true  | true
}
