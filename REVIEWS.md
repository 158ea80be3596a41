# Reviews

## 2027-01-09, of e08d0a9
Four bugs, all in the journey's panel, and each seen in Chromium. None was found in the stickers, the routes, waiting or repainting.

### Bugs, worst first
1. **With the keys, choosing a desk after a city sends the suitcases from Desk A.**
   - Input: with no traffic, press J, Tab to the city, type Tokyo and press Enter. The panel says "Choose a desk to start one." Tab to Desk, and press Down eight times to reach Desk H, or type "desk h".
   - Right: one journey, H to Tokyo. README.md lets the city come first, and offers it all by keyboard.
   - Seen: the first key requests A to Tokyo, and the next clears the city and that answer. The panel ends on Desk H with no city, and says nothing of a request. Your journeys has "A to Tokyo, Sending", and nothing from H.
2. **The panel says that journeys share a color when they don't.**
   - Input: open the page, touch nothing for 60 seconds, pause, press Journey and enter Islamabad.
   - Right: no such promise. The journeys from U and Q meet and then part, so they can't share a color there. The spec only has them share once all of their remaining path is the same.
   - Seen: "These journeys share a color from wherever they meet." Junction 31·62 has two lines to Islamabad that come in on the same belt, and neither is draining. Run natively, that airport had up to 3 such cities at a time, of about 40 with several journeys.
3. **A city that's spelled with its accent is said not to exist.**
   - Input: type São Paulo, Zürich or Bogotá as the city, or Xi’an with the curly apostrophe that a phone types.
   - Right: that city, since each has a gate.
   - Seen: no match, and "No flights go there."
4. **Cancelling a journey that's been cut off turns its answer back to Accepted.**
   - Input: with no traffic and paused, ask for A to Phuket. Erase a belt of the eastward bridge, so that the panel says "Refused. No belts lead there." Press Cancel journey.
   - Right: just Cancelled, as for any other journey that's cancelled while it waits. It has no route, and the bridge is still cut.
   - Seen: "Accepted. Every belt has a color for it. Of its 33 stickers, 0 could be shared with other journeys", above "Cancelled."

### For the owner to decide
- **Your own lines can hardly be repainted while their suitcases pass.** README.md's "one line in seven" is for the timetable's. With just A to Phuket, the line at 31·51 is refused two ticks in three. Add H to Phuket, and 30 picks in a row were refused, over 18 seconds, each with "try again once it has passed".
- **A stroke far from a repainted line undoes the choice.** Ask for A to Phuket, repaint 31·51 blue, and erase the journey's first belt. Its way from 31·51 on is the same, but the line reads red again. README.md allows that, while the ticket says that the choice lasts as long as the line does.
- **A journey's last sticker can't be repainted,** since tapping a gate shows no table. README.md says that any line can be.
- **Enter can send suitcases to an unlikely city.** "Lon" picks Barcelona ahead of London, and "San" offers Busan first.
- **"No journey goes there now"** is said of Phuket while Your journeys has A to Phuket as Arriving, with all 16 suitcases on the belts.
- **Waits are longer at Rush,** for which nothing is promised. Of 120 requests, 24 waited over a minute, and the slowest took 207 seconds.

### Also tried, with nothing found
- Random requests, strokes, reversals, cancellations, repaintings and changes of traffic, in 16 airports of 400 steps each. Every step was checked for a suitcase off its route, at the wrong gate or meeting another, a color kept for nothing, and a journey waiting though a separate search found it a way. At the end, each journey's suitcases were counted. Two shorter runs gave the same results in Chromium as natively.
- A floor of 2,858 belts at Rush in Chromium, with 12 journeys waiting for a gate that had no belts.
- A double click and a double tap on Cancel as the rows shift, Enter twice or in an empty city field, keys behind How it works, Escape in the list of cities, and windows of 360×640, 667×375 and 844×390.
