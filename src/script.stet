// The keynote's words in each venue. None of them affects the game.
import ./venue { Venue }

// `banner` and `podium` are what's written on the scenery, and have to be just as wide as it is.
pub data Script { banner: List<Text>, podium: Text, slides: List<(Text, Text)>, lines: List<Text> }

const rehearsal = Script {
  banner: [" YOUR ", " LOGO ", " HERE "],
  podium: "  TEST  ",
  slides: [
    ("REHEARSAL", "Just a dry run"),
    ("CLICK TO ADD TITLE", "Click to add tissue"),
    ("ROUGH DRAFT", "Single ply, for now"),
    ("CHART GOES HERE", "▁▁▁▂▁▁▁▁"),
    ("RUNNING ORDER", "Number one, then number two"),
    ("LOOSE ENDS", "None that I can see"),
    ("FINAL FINAL V2", "Do not flush"),
  ],
  lines: [
    "Testing, testing. One, two. Mostly two.",
    "Sorry to keep you. I was just going through my papers.",
    "Is this thing on? I feel as though something's on.",
    "I'll walk on, and I'll pause here for the gasp.",
    "Look at all those seats. I've only just left one myself.",
    "No notes for me. I never carry paper.",
    "Then a joke goes here. Something about my feet?",
    "Can we do something about that rustling?",
    "Is there a draft in here? Besides this speech?",
    "Blah, blah, vision. Blah, blah, a clean break.",
    "If anything looks odd, do tell me. I'd hate to find out later.",
    "No? Nothing? Marvelous.",
    "This next part runs a little long. About twenty sheets.",
    "And then I trail off, and they all stand up.",
    "Shall we try one photograph, just for the lighting?",
  ],
}

const town_hall = Script {
  banner: [" BAKE ", " SALE ", " SAT. "],
  podium: "  TOWN  ",
  slides: [
    ("TOWN HALL", "Your concerns are behind me"),
    ("ITEM ONE: THE DRAINS", "A motion has been passed"),
    ("THE ELECTORAL ROLL", "Shorter than it was"),
    ("PUBLIC CONVENIENCES", "Paper stocks: █▆▅▃▂▁"),
    ("KEEP OUR TOWN TIDY", "It starts with me"),
    ("THE NEW FOOTPATH", "Follow the white line"),
    ("ANY OTHER BUSINESS", "Already done"),
  ],
  lines: [
    "Good evening. I've come straight from a sitting.",
    "First, the roll call. Has anyone seen the roll?",
    "I have always felt a deep attachment to this building.",
    "You'll find the minutes on the sheets provided.",
    "I promise to cut red tape. I see no other kind.",
    "Somebody has been taking supplies from the washroom.",
    "Rest assured, we are following a lead.",
    "The lady who is pointing: questions at the end, please.",
    "Litter doesn't just walk in here by itself.",
    "I've never been one to paper over the cracks.",
    "I see so many smiling faces tonight.",
    "The council is right behind me, every step of the way.",
    "Next month, I'll be back for a ribbon cutting.",
    "All those in favor? Then the motion is carried. Some distance.",
    "And here's the gentleman from the local paper!",
  ],
}

const trade_fair = Script {
  banner: [" BUY  ", " MORE ", " NOW! "],
  podium: "  EXPO  ",
  slides: [
    ("TRADE FAIR", "Roll up, roll up"),
    ("THE BIG ROLLOUT", "Already under way"),
    ("WEARABLES", "You'll forget that it's there"),
    ("CUSTOMER RETENTION", "▃▅▆██████"),
    ("SUPPLY AND DEMAND", "We ply, and ply again"),
    ("HANDS-FREE DELIVERY", "Straight to the floor"),
    ("SHOW SPECIAL", "Twenty for the price of one"),
  ],
  lines: [
    "Hello, Hall B! I've come directly from our stall.",
    "I've brought a little something to show you.",
    "It's light, it's white, and it goes wherever you go.",
    "No cables. No strings attached.",
    "I tested it personally, not five minutes ago.",
    "Heads have been turning all the way from the lobby.",
    "We are the sole supplier.",
    "Do help yourselves to a tear sheet.",
    "Other firms will rip you off. Nobody rips off me.",
    "It wipes the floor with the competition.",
    "Are we streaming? I'm told that I have a streamer.",
    "Our margins are thin, but remarkably absorbent.",
    "Stock is limited, and it seems to be going fast.",
    "Order today, and we'll take care of the paperwork.",
    "Now, one for the brochure. Do get the shoes in!",
  ],
}

const flow_summit = Script {
  banner: [" DARE ", "  TO  ", " FLOW "],
  podium: "  FLOW  ",
  slides: [
    ("FLOW SUMMIT", "Leave nothing behind"),
    ("WE ARE ON A ROLL", "▁▂▂▃▅▆█"),
    ("THE LONG TAIL", "█▅▃▂▁▁▁▁▁▁▁▁"),
    ("OUR BALANCE SHEET", "Soft, strong and very long"),
    ("STICKINESS", "Up 2000% since the break"),
    ("OUR FOOTPRINT", "Larger than you think"),
    ("TRAILING INDICATORS", "▂▃▂▅▃▆▅█"),
    ("PAPERLESS BY FRIDAY", "A personal commitment"),
    ("THE BOTTOM LINE", "Flush with cash"),
  ],
  lines: [
    "Sorry I'm late. I had one last bit of business to attend to.",
    "People ask me: what is your secret? Attention to detail.",
    "Wherever I go, I feel that I have a following.",
    "A leader never looks back. Well. Hardly ever.",
    "We started with nothing but a blank sheet.",
    "Some ideas just stick with you.",
    "Our competitors? Trailing. Far, far behind me.",
    "I say this from the very bottom of my sole.",
    "You can't be afraid to tear things up.",
    "Sometimes somebody has to put their foot down.",
    "And none of it happens without the people behind the scenes.",
    "Transparency means leaving a paper trail.",
    "I don't like to drag things out.",
    "So, to wrap up: never get too attached.",
    "Now, I'm told that there's going to be a photograph!",
  ],
}

pub table at(venue: Venue) -> read Script {
  :rehearsal   => rehearsal
  :town_hall   => town_hall
  :trade_fair  => trade_fair
  :flow_summit => flow_summit
}

// The deck starts again if he gets through it.
pub fn slide(venue: Venue, index: Size) -> (Text, Text) {
  slides = at(venue).slides
  slides[index % slides.size]
}

// His lines are spread evenly over the talk.
pub fn line(venue: Venue, now: Size) -> Text {
  lines = at(venue).lines
  lines[min(now * lines.size / venue.talk_time, lines.size - 1)]
}

// The photograph is taken under the words of the first slide.
pub fn slogan(venue: Venue) -> Text {
  (title, subtitle) = slide(venue, 0)
  "{title}: {subtitle.upper_ascii()}"
}
