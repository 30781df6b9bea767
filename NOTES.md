# Notes

## Open questions
- **Can scenery hide paper from the closing photograph?** The spec says that scenery hides whatever is behind it, and also that the photograph shows whatever remains. To keep both true, the crew clears the scenery away before the picture is taken. So a piece left behind a plant still counts against you.
- **How does the last sheet come off?** Paper tears only at a perforation, and a pin beside the shoe only tugs. So the ribbon is taken to have a perforation at the heel, and a clean shoe is possible.

## Rules that must always hold
1. No paper appears or vanishes: the sheets on the shoe, on the floor and in my pocket always total twenty.
2. The paper tears only between my foot and the shoe, at the perforation with the most pull for its strength.
3. If I pin it too close, it tugs the shoe and nothing tears.
4. I'm never left with paper that I can't get: no stub too short to pin, and no piece out of reach.
5. Nobody sees me, or a piece of paper, through scenery.
6. If I stay out of sight and tear small pieces, without hurrying, nobody gets suspicious.
7. The closing photograph shows every sheet that I didn't pocket, and no others.
