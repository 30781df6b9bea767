// The keynote's words. None of them affects the game.

const slides: List<(Text, Text)> = [
  ("FLOW SUMMIT", "Leave nothing behind"),
  ("WE ARE ON A ROLL", "▁▂▂▃▅▆█"),
  ("THE LONG TAIL", "█▅▃▂▁▁▁▁▁▁▁▁"),
  ("OUR BALANCE SHEET", "Soft, strong and very long"),
  ("STICKINESS", "Up 2000% since the break"),
  ("OUR FOOTPRINT", "Larger than you think"),
  ("TRAILING INDICATORS", "▂▃▂▅▃▆▅█"),
  ("PAPERLESS BY FRIDAY", "A personal commitment"),
  ("THE BOTTOM LINE", "Flush with cash"),
]

const lines: List<Text> = [
  "Sorry I'm late. I had one last bit of business to attend to.",
  "People ask me: what is your secret? Attention to detail.",
  "Wherever I go, I feel that I have a following.",
  "A leader never looks back. Well. Hardly ever.",
  "We started with nothing but a blank sheet.",
  "Some ideas just stick with you.",
  "Our competitors? Trailing. Far, far behind me.",
  "I say this from the very bottom of my sole.",
  "You can't be afraid to tear things up.",
  "Sometimes somebody has to put their foot down.",
  "And none of it happens without the people behind the scenes.",
  "Transparency means leaving a paper trail.",
  "I don't like to drag things out.",
  "So, to wrap up: never get too attached.",
  "Now, I'm told that there's going to be a photograph!",
]

// In ticks.
const line_time = 80

// The deck starts again if he gets through it.
pub fn slide(index: Size) -> (Text, Text) { slides[index % slides.size] }

// He stays on his last line until the talk ends.
pub fn line(now: Size) -> Text { lines[min(now / line_time, lines.size - 1)] }
