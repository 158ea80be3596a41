# Six Stickers for Every Suitcase

This is an airport at night, drawn in the browser by WebGPU. It shows that a label can be tiny if it only has to make sense at the next junction. Suitcases ride from 24 desks to 210 gates with just six colors of sticker. Each junction reads the top sticker, looks it up in its own table, picks an exit and pastes on another. You draw belts and ask for journeys, and the program writes the tables, which you see as colored threads on the belts.

## Running it

    stet run     # serves it at http://127.0.0.1:8080
    stet prove   # proves the claims
    stet test    # runs the tests, some of them in Chromium

Open that address in a browser that has WebGPU, and try this:
1. Change Busy to **No traffic**, and press **Fast forward**. When "destinations now" reaches 0, press Fast forward again to turn it off.
2. Press **Journey**, choose **Desk A**, type **Phuket** and press Enter. The panel says "Accepted. Every belt has a color for it. Of its 33 stickers, 0 could be shared with other journeys."
3. Watch the white suitcases set off for about 15 seconds.
4. Press **Peel**. The leading suitcase's stickers fly back to the belts where each was on top. The panel, "Desk A to Phuket", lists about a dozen, and the last is "violet, going east" from Desk A.

You can also tap any suitcase to peel it, or a desk and a gate to ask for a journey. Tap a junction to read its table, and press a sticker under Reads to repaint that line. Draw and Erase change the belts, and Your journeys lists yours, to see or to cancel. Drag to move the view, and scroll or pinch to zoom. The keyboard can do all of it, and `?` lists the keys.

## The rules
Those in bold must always hold, whatever else changes. The first three are SPEC.md's.

A *journey* sends suitcases from a desk to a gate, and is either yours or the timetable's. It has a *way* if some route, however long, keeps off the closing belts and needs no seventh color. A *stroke* is one use of Draw or Erase, and a *tick* is 0.6 seconds.

### What is proved
These hold whatever you or the timetable ask of the airport.

1. **A sticker on a given belt has exactly one meaning.** The tables are one map from a belt and a color, so it can't have two. A suitcase's top sticker always has one, which leads along the rest of the route that it was promised at its desk.
2. **A journey that would need a seventh color is rerouted or refused.** It's accepted just when it has a way, apart from rule 13. It's only said to lack a color if a real route would need a seventh, and the belts that are blamed are on that route and full. The tables take just the unbroken routes that have colors and use no belt twice, and the router proposes no other.
3. **A color is never reassigned while a suitcase still depends on its old meaning.** It never comes to lead anywhere else without being freed first, and only repainting changes what its line pastes. It's freed as soon as no journey and no suitcase depends on it.

Suitcases and sharing:

4. No suitcase is lost. Each starts at the desk that was asked for, moves at the belts' speed, gains one sticker at each junction, loses none, and is delivered at the gate that was asked for.
5. No two suitcases are at a desk, a junction or a gate in the same tick.
6. **No request, stroke, cancellation or repainting disturbs a suitcase or its stickers, and nor does a journey that waits or starts.**
7. Journeys that share all of their remaining path share a color. Two that meet and then part use different colors until they join for good. Opening or ending a journey changes no other's stickers.
8. The stickers that "could be shared" are those that another journey, or its suitcases, had still to use when the answer was given.

Waiting:

9. A request of yours that has no way is refused and then waits, unless 12 or more are waiting. One of yours that a stroke cuts off always waits. The timetable's never do.
10. **Unless you cancel it, a journey of yours that was accepted or is waiting is never dropped before all of its suitcases have left, and never sends more.** One that's cancelled never sends again.
11. **No journey is left waiting while it has a way, and the oldest chooses first.** It goes before any new request or shortcut. After a stroke yours choose oldest first, waiting and displaced alike, and then the timetable's.
12. A waiting journey holds no color, apart from those that its suitcases still need.
13. The timetable drops a new journey or a shortcut that would take the last free color on a belt of the route that a waiting journey wants. It gives way for no other reason.
14. Only requests and strokes change "refused", "rerouted" and "accepted lately", so a waiting journey's start in a tick or a cancellation counts for nothing.

Belts:

15. The belts are just as you last drew or erased them, except that one may be waiting to go, or to turn round because you drew against it. None runs into a desk, out of a gate or against another.
16. A closing belt stays while a color means something on it, so it's never lifted from under a suitcase. It goes in the tick that its last color comes free.
17. A journey on a closing belt gets a new answer at once. It's moved, and is only cut off if it would be refused straight after the stroke. Colors that its suitcases still need count as taken, and a belt that's waiting to turn round isn't a way.
18. Unless one of its belts is closed, an open journey only ever moves to a shorter route.

Repainting:

19. Any line of a table, even the timetable's or one that's draining, can be given any color that means nothing on its belt, even the one that it pastes. The pick is refused, with a true reason and no change, while a suitcase has the old color on top there. Suitcases further back don't stand in the way.
20. The line keeps its exit, what it pastes and where it leads, and its old color is free at once. The lines and desks that pasted the old color paste the new one. **Only the line that was picked reads another color, and journeys that shared it still do.**
21. **Repainting changes no journey's route or state, and none of the heading's figures.** No request gains or loses a way. It's only tested that a waiting journey still waits for the same thing, colors or belts.

The proofs stop at the edge of the airport, and don't cover the page. Nor do they show that a search ends or that nothing panics, though indexes and sums are checked as the page runs.

### What is only tested
Asking for a journey:

22. **Suitcases are only sent from the desk and to the city that the panel shows, and only when you've asked.** Each request of yours is for 16. That an answer stays with its own desk and city is also checked as the page runs.
23. **What the panel says about sharing is true.** The count in rule 8 is proved, but not that the panel is given it.
24. A city's name or its code picks it. One that's typed before a desk is brought into view, and the panel says whether none, one or several journeys go there.
25. Typing over a city unpicks it and takes any answer off the panel. The desk is kept, and a journey that you've already asked for carries on.
26. Passing over desks by the keys asks for nothing until you press Enter. It keeps the city, and takes any answer off the panel. A desk that's chosen by pointer or finger asks at once, or starts afresh if there's been an answer.
27. A request that finds the waiting list full is only tried again when you press Ask again.

Journeys:

28. A new journey takes the best route, but goes up to a tenth further to share colors. The belts that are blamed are just those that block that route, and they flash.
29. Within a few seconds, journeys move to a shortcut that has colors to spare, by the fewest belts.
30. An open journey keeps sending until it's done, so erased belts do go. Yours go first, and their first suitcase usually leaves within five seconds of their start.
31. A journey counts as refused once, each time that it begins to wait. It then calls no aircraft and flashes nothing, and it starts with a notice. At Busy, nine in ten start within a minute.
32. A journey that waits for colors shows the route that it wants as a pale line, with the full belts that block it now. One that waits for belts has its desk and gate ringed. Opening your list shows this for them all.
33. Your list is oldest first, and keeps the five that finished last. A cancelled journey reads Arriving until its suitcases are in.
34. An aircraft comes to each gate where suitcases are expected. A suitcase doesn't wait for it, so on a short route it can go in before that has landed.
35. A repainted color lasts as long as its line, even if a shortcut comes before that, and later lines take no notice of it. A journey that a stroke displaces only keeps the lines that a suitcase or another journey still needs. A refused pick isn't remembered.

The timetable:

36. It never cancels a journey of yours. When it gives way it doesn't look for a way round, and no figure changes. A journey that a stroke displaces doesn't give way.
37. Some of its journeys join a city that's already loading, so that they can share colors. That stops while the city has six open journeys, counting yours, or three at Rush. The city still gets its turn with the rest.
38. The first belts lead from every desk to every gate, and the timetable reaches all 210 within ten minutes. Busy and Rush keep over 100 destinations and 250 suitcases, which at Rush is tested for three hours. No level of traffic stays crowded onto a few cities.

The view:

39. **The picture never moves against your drag.** It follows, or stops at an edge. A drag never moves it further than your finger went, or changes the zoom.
40. Any gate can be dragged clear of the panel, and the airport can't be lost. If the page has moved the view past an edge to show something, a drag can bring it back, but not take it out there again.

The tests compare routes with a search of every route on small networks, and try generated requests, strokes, picks and drags. Others open the page, read its panels and look at its pixels. Their GPU is software, so the frame rate on a real one hasn't been measured.

## Limits
Asking for a journey:
- A city is only found without its accents, so "Sao Paulo" works and "São Paulo" doesn't. Nor does "Xi’an" with a curly apostrophe.
- Unless you type a code, Enter picks the first city in the alphabet that contains what you typed. So "Lon" picks Barcelona.
- Enter takes the focus out of the city's field, so any letters that you type next are shortcuts.
- Each repeated click or key press on a gate asks for another journey, and a right click asks for one too.
- Escape doesn't back out of a list of desks that the pointer opened. If the arrows have moved in it, Chromium reports the desk that they reached as chosen, and the page can't tell that from a click.
- Cancelling a journey that was cut off brings back its old "Accepted", above "Cancelled".
- The panel says "No journey goes there now" of a city even while a journey there is Arriving.

Tapping and repainting:
- A tap on a busy junction often peels a suitcase instead. A tap on the heading goes through it, so Erase can close a belt that's hidden there.
- A pick may have to be made many times. A shared line can refuse picks for 20 seconds on end, and while the airport is paused, the suitcase that's in the way stays there.
- A repainting can be undone by a shortcut further on, or by closing any belt of the journey's route, since the journey then gets new lines.
- A journey's last sticker can't be repainted. It's read at the gate, which shows no table.
- In a high-contrast theme, the stickers in a junction's table can't be seen.

The airport:
- Nothing is saved, so a reload brings back the first airport, without your belts or journeys.
- Drawing belts may not raise "accepted lately". A second bridge each way doesn't.
- Nothing limits how long a journey may wait. At Rush, 14 of 120 requests waited over a minute, and the slowest took three.
- A journey looks just once for a shortcut, after a belt is laid or turns round, and needs a spare color on each belt before the shortcut too. So of four journeys on the bridge two move, and of six none does.
- Suitcases may overlap a little on sharp turns.
- Each waiting journey is searched for in every tick, and a stroke can cut off any number. Natively, 12 add about 1 ms to a tick, and 200 add about 25. With your list open, it and the picture each search again.

## The code
The code is in site/src, and each file's tests are beside it. The tests share rules/helpers.tests and looking.tests.
- **rules/** is the airport, in whole numbers, with the claims. Read tables.stet, sorter.stet, router.stet and then airport.stet. The router only proposes a route, and the tables decide. logbook.stet keeps your journeys' answers, and promises.stet has the terms that the airport's claims use.
- **picture/** draws it, starting from scene.stet. The scene is rebuilt once a tick, and shaders move everything in between.
- **page/** has the controls and the panels. world.stet makes every change to the airport, subject.stet keeps what you've picked out, and hand.stet hears the pointer.

The page uses Stet's look, icons, data_table, gestures, combobox, dialog, menus, shortcuts, toasts and tooltips. It leaves out extra/zoomable, which scales markup. The picture here has to be redrawn by the GPU at each zoom, so it uses extra/gestures, as that guide advises for a canvas.
