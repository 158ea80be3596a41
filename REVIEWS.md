# Reviews

## 2027-01-09, of e08d0a9
Four bugs, all in the journey's panel, and each seen in Chromium. None was found in the stickers, the routes, waiting or repainting.

### Bugs, worst first
1. **With the keys, choosing a desk after a city sends the suitcases from Desk A.**
   - Input: with no traffic, press J, Tab to the city, type Tokyo and press Enter. The panel says "Choose a desk to start one." Tab to Desk, and press Down eight times to reach Desk H, or type "desk h".
   - Right: one journey, H to Tokyo. README.md lets the city come first, and offers it all by keyboard.
   - Seen: the first key requests A to Tokyo, and the next clears the city and that answer. The panel ends on Desk H with no city, and says nothing of a request. Your journeys has "A to Tokyo, Sending", and nothing from H.
2. **The panel says that journeys share a color when they don't.**
   - Input: open the page, touch nothing for 60 seconds, pause, press Journey and enter Islamabad.
   - Right: no such promise. The journeys from U and Q meet and then part, so they can't share a color there. The spec only has them share once all of their remaining path is the same.
   - Seen: "These journeys share a color from wherever they meet." Junction 31·62 has two lines to Islamabad that come in on the same belt, and neither is draining. Run natively, that airport had up to 3 such cities at a time, of about 40 with several journeys.
3. **A city that's spelled with its accent is said not to exist.**
   - Input: type São Paulo, Zürich or Bogotá as the city, or Xi’an with the curly apostrophe that a phone types.
   - Right: that city, since each has a gate.
   - Seen: no match, and "No flights go there."
4. **Cancelling a journey that's been cut off turns its answer back to Accepted.**
   - Input: with no traffic and paused, ask for A to Phuket. Erase a belt of the eastward bridge, so that the panel says "Refused. No belts lead there." Press Cancel journey.
   - Right: just Cancelled, as for any other journey that's cancelled while it waits. It has no route, and the bridge is still cut.
   - Seen: "Accepted. Every belt has a color for it. Of its 33 stickers, 0 could be shared with other journeys", above "Cancelled."

### For the owner to decide
- **Your own lines can hardly be repainted while their suitcases pass.** README.md's "one line in seven" is for the timetable's. With just A to Phuket, the line at 31·51 is refused two ticks in three. Add H to Phuket, and 30 picks in a row were refused, over 18 seconds, each with "try again once it has passed".
- **A stroke far from a repainted line undoes the choice.** Ask for A to Phuket, repaint 31·51 blue, and erase the journey's first belt. Its way from 31·51 on is the same, but the line reads red again. README.md allows that, while the ticket says that the choice lasts as long as the line does.
- **A journey's last sticker can't be repainted,** since tapping a gate shows no table. README.md says that any line can be.
- **Enter can send suitcases to an unlikely city.** "Lon" picks Barcelona ahead of London, and "San" offers Busan first.
- **"No journey goes there now"** is said of Phuket while Your journeys has A to Phuket as Arriving, with all 16 suitcases on the belts.
- **Waits are longer at Rush,** for which nothing is promised. Of 120 requests, 24 waited over a minute, and the slowest took 207 seconds.

### Also tried, with nothing found
- Random requests, strokes, reversals, cancellations, repaintings and changes of traffic, in 16 airports of 400 steps each. Every step was checked for a suitcase off its route, at the wrong gate or meeting another, a color kept for nothing, and a journey waiting though a separate search found it a way. At the end, each journey's suitcases were counted. Two shorter runs gave the same results in Chromium as natively.
- A floor of 2,858 belts at Rush in Chromium, with 12 journeys waiting for a gate that had no belts.
- A double click and a double tap on Cancel as the rows shift, Enter twice or in an empty city field, keys behind How it works, Escape in the list of cities, and windows of 360×640, 667×375 and 844×390.

## 2027-01-09, of 608446d
This one looked where the last didn't: at long runs, the view, the pointer, the peel, and changing an earlier entry. It found five more bugs, each seen in the built page in Chromium. The last review's four weren't tried again, since the code hasn't changed. Times are the airport's, which Fast forward runs three times as fast.

### Bugs, worst first
1. **The panel shows one city, and sends the suitcases to another.**
   - Input: with no traffic, press Journey, type Tokyo and press Enter. Change your mind, and type Paris over it, without Enter. Choose Desk H.
   - Right: a journey to Paris, or none until Paris is picked. Failing that, the field has to say Tokyo again, since nothing else in the panel names the city.
   - Seen: "Desk H", "Paris" and "Accepted. Every belt has a color for it." Your journeys has "H to Tokyo, Sending". It's the same if the first gate and the desk are tapped in the picture.
2. **Left at Rush, the airport dwindles to what it is at Quiet, and stays there.**
   - Input: open the page, choose Rush, press Fast forward, and touch nothing for 14 real minutes, which is 40 of the airport's.
   - Right: about as much traffic as at Busy, or more. Busy kept 120 to 144 destinations and about 300 suitcases for three hours. The spec has suitcases reach hundreds of destinations, and README.md says over a hundred at once.
   - Seen: 116 destinations at 10 minutes, 68 at 30, and 61 at 40, with 133 suitcases on the belts. Quiet has 60 and 140. From then to three hours it's 38 to 70. At 40 minutes, 118 of the 299 open journeys go to Beijing, and H to Luang Prabang waits 19 minutes for colors.
   - Run natively, the figures are the same, and two other seeds dwindle too. Going back to Busy after an hour doesn't mend it, with 74 destinations half an hour later.
3. **After the view has moved to show something near an edge, a drag throws it the wrong way, and behind the panel.**
   - Input: in a window of 390×800, with no traffic, ask for C to Munich. Once the view has settled on the route, drag upward.
   - Right: the picture follows the finger, or stays where it is. What the page has just shown can be kept in view.
   - Seen: it ends up 240 pixels further down. Munich and most of the route are behind the panel, and dragging up doesn't bring them out.
   - At 1280×800, enter Sharjah with no desk, and drag 10 pixels left. The picture jumps 618 to the right. Peel a suitcase that's nearly at Sharjah and drag left, and both it and its gate are stuck behind the panel.
4. **A shortcut further on undoes a repainting.**
   - Input: with no traffic and paused, ask for A to Phuket, and repaint Junction 31·51 from red to blue. Draw one belt, from 31·57 to 31·58, and let time run.
   - Right: 31·51 still reads blue for that journey, which comes in and goes out there as before. README.md says that "a choice outlasts a move to a shortcut".
   - Seen: within two ticks the journey's line there reads red, and the blue one is draining. Twenty seconds later only the red is left. The last review saw a closure do this, which README.md allows.
5. **A journey that's alone in the airport is said to share its stickers with others.**
   - Input: with no traffic, ask for A to Phuket, run for 5 seconds and pause. Erase a belt of the eastward bridge, and draw it again.
   - Right: 0 shared with other journeys, as it said at first. There are no others.
   - Seen: "Of its 33 stickers, 33 could be shared with other journeys." When a stroke moved it to a detour instead, that was 31 of 35.

### For the owner to decide
- **A tap on a busy junction usually peels a suitcase instead.** At Busy, 58 of 100 taps on the very middle of the west hall's junctions did, and 84 with the whole airport in view. Repainting starts with that tap.
- **Two more bridges don't raise "accepted lately",** though README.md says to draw round the full belts and watch it rise. With a second lane each way, Busy refused 14,868 in three hours, against 14,541 without.
- **Each repeat of a press requests another 16 suitcases.** Holding C on a gate for ten repeats made 11 journeys, and two clicks make two. A right click makes one too.
- **A tap on the heading goes through it.** With Erase in hand, one closed a belt that was hidden there, and cut off six journeys.
- **Enter takes the focus out of the city field,** so the letters of a second city are shortcuts. Typing "tokyo" pressed Pause and opened Your journeys.
- **In a high-contrast theme, a junction's stickers can't be seen.** With forced colors, Reads is empty buttons, and Pastes is white on white.

### Also tried, with nothing found
- A winding bridge of 245 belts at Busy, and peeling a suitcase with 287 layers and following it to its gate. No frame's work took over about 50 ms, leaving out the GPU's.
- An hour at Rush, in which the page's memory stayed near 6 MB, and then erasing the belts that run east and west, row by row.
- Strokes that end on the toolbar or outside the window, a cancelled touch, a two-finger tap with Erase, turning a phone with a table open, and scrolling a long peel by the keys.
