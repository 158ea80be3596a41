# Six Stickers for Every Suitcase

An airport at night, drawn in the browser by WebGPU. Suitcases ride from 24 desks to 210 gates, and none of them says where it's going. Each junction reads the color of the top sticker, looks it up in its own table, picks an exit and pastes on another. There are only six colors. The threads on the belts are those tables: one for each color in use, changing at each junction, and merging where journeys share the rest of their way.

    stet run     # serves it at http://127.0.0.1:8080
    stet prove   # proves the claims
    stet test    # runs the tests, some of them in Chromium

## What you can do
- **Tap a suitcase** to peel it. Each sticker flies back to the belt where it was on top.
- **Tap a junction** to read its table. Press a sticker under Reads to repaint that line with any color that's free on its belt, and see how little else changes.
- **Tap a desk and a gate,** or type a city or its code, to request a journey. You're shown what it shares, or which full belts made it go round or be refused. A city that's typed before a desk is brought into view, with any journeys that go there, and the panel says if that's none, one or several.
- **Press Your journeys, or Y,** to list yours, oldest first. Choose a row to see that journey, or cancel one that's waiting or sending.
- **Draw belts,** erase them, or draw against one to turn it round. Journeys move off your closures at once, and within a few seconds to any shortcut that has colors to spare just then. A belt flashes when it's asked for a seventh color.
- Drag and zoom, pause or hurry, and set how much traffic the airport's own timetable asks for. With none, you have the belts to yourself.
- **With only a keyboard,** press C for a cursor. The arrows move it, and C uses the tool there. From a junction, Tab goes on to its stickers. `?` lists the keys.

## The rules
By the way that the tables are kept, as one map from a belt and one of six colors, a sticker on a given belt has at most one meaning, and there is no seventh color.

### Asking for a journey
- Typing over a city unpicks it, and takes any answer off the panel. Nothing is asked for until you pick a city again, or tap a gate. The desk is kept, and a journey that you've already asked for carries on.
- Passing over desks, by the arrows or by typing a name, asks for nothing. It keeps the city, and takes any answer off the panel. Enter then asks for the journey, as the panel says. A desk that's chosen by pointer or finger asks at once, or starts afresh if there's been an answer.
- The stickers that "could be shared" are those that another journey, or another journey's suitcases, used when the answer was given. A suitcase uses its top sticker and those that it has still to be given.

These must always hold:
- Suitcases are only sent from the desk and to the city that the panel shows, and only when you've asked.
- What the panel says about sharing is true.

### Your journeys
- One that has no way is refused, and then waits. So does one that a stroke cuts off, which later sends only what it still owes. The timetable's never wait.
- With 12 or more waiting, a new request that has no way is refused outright, and is only tried again by Ask again. One that's cut off always gets a place.
- A waiting journey holds no color and calls no aircraft. It starts, with a notice, in the tick, stroke or cancellation that gives it a way.
- The oldest that has a way goes first, and before any new request or shortcut. After a stroke yours choose oldest first, waiting and displaced alike, and then the timetable's.
- It counts as refused once, each time that it begins to wait. Later tries and its start count for nothing, and flash nothing.
- While one waits for colors, the timetable drops any new journey or shortcut that would take the last free color on a belt of the way now wanted. It doesn't look for a way round, and that isn't a refusal. A journey that a stroke displaces may still take such a color, since none is cut off while it has a way.
- A cancelled journey sends no more, and reads Arriving until its suitcases are in. The five that finished last stay in the list.
- One that waits for colors shows the full belts that block it now. One that waits for belts has none to show, so its desk and gate are ringed. With the list open, each shows its pale line and full belts, or else its rings.

These must always hold:
- Unless you cancel it, a journey of yours that was accepted or is waiting is never dropped before 16 suitcases have left, and never sends more.
- No journey is left waiting while it has a way, and the oldest chooses first.
- Waiting, starting and cancelling never disturb a suitcase on the belts.

### Repainting
- Any line in a junction's table can be repainted, whether it's yours, the timetable's or draining. It reads the new color, and keeps its exit, what it pastes and where it leads. It may read and paste the same color.
- The lines that pasted the old color onto its belt paste the new one, and so does the desk on a first belt. The old color is free at once.
- **A pick is refused while a suitcase on that belt has the old color on top,** and the notice says so. The ticket doesn't make that exception, but the spec never lets a color go while a suitcase depends on it. The pick isn't remembered, so make it again once the suitcase has passed. Suitcases that are further back don't stand in the way, and are given the new color.
- The choice goes when its line does. A journey that a stroke displaces lets go of its whole route, so it only keeps the lines that a suitcase or another journey still needs. A move to a shortcut may lose the choice too.

These must always hold:
- Repainting changes no journey's route or state, and none of the figures in the heading.
- Only the line that was picked reads another color, and journeys that shared it still do.
- Repainting never changes a suitcase's stickers, or frees the color that one has on top.

### The timetable
- Some of its journeys join a city that's already loading, so that they can share colors. That stops while the city has six open journeys, counting yours, or three at Rush. The city still gets its turn with the rest.
- So Rush keeps over 100 destinations and over 250 suitcases for as long as it runs, and no level of traffic stays crowded onto a few cities.

### The view
- The picture follows a drag, or stops at an edge. A drag never moves it further than your finger went, or changes the zoom.
- The floor's edges can be dragged in as far as the panel's, so any gate can be brought clear of that, and the airport can't be lost. If the page has moved the view further to show something, a drag can bring it back, but not take it out there again.

This must always hold:
- The picture never moves against your drag.

### Proved
These hold whatever the viewer or the timetable asks of the airport, since no other code can write its fields.

The proofs stop at the edge of the airport. Turning a tap or a key into a request, a stroke or a pick is only tested, and so is all that's drawn or said in a panel. Nor do they show that a search ends, or that nothing panics. Indexes and sums are checked as the page runs.

**Stickers,** in `rules/tables.stet` and `rules/sorter.stet`:
- A suitcase's top sticker always has a meaning, and obeying the tables from there follows the rest of the route that it was promised at its desk. So no color is freed or reassigned while a suitcase has it on top, or while the tables would still paste it on one.
- A color never comes to lead anywhere else without being freed in between. Only repainting changes what its line pastes.
- A color is freed as soon as no journey and no suitcase depends on it. That's claimed in `rules/airport.stet`.
- Journeys that share all of their remaining path share a color. Two that go to one city may still meet, part, and use different colors until they join for good.
- The tables take a route just when it's an unbroken run of belts, with none twice, and each has a color that's free or can be shared. Otherwise it's refused, and the tables don't change.
- No suitcase is lost. Each gains one sticker at each junction, never loses one, and only leaves the belts from the last one of its route.
- Opening or closing a journey changes no other open journey's stickers. Moving a suitcase moves no other, and laying or lifting a belt lays or lifts no other.

**Journeys,** in `rules/router.stet` and `rules/airport.stet`:
- Every suitcase starts at the desk that was asked for, moves at the belts' speed, and is delivered at the gate that was asked for.
- A request is accepted just when it has a way: some route, however long, that keeps off the closing belts and needs no seventh color. The one exception is a request of the timetable's that gives way. The router never proposes a route that the tables won't take.
- A journey is only called rerouted, or refused for want of a color, if there's a real route that would need a seventh. The belts that are blamed are on that route, and are full. It's only tested that this is the route it would otherwise have taken, and that just the belts that block it are blamed.
- When an answer is worked out, the stickers that it counts as shared are just those that another journey, or another journey's suitcase, has still to use. It's only tested that the panel is given that count.
- No two suitcases are at a desk, a junction or a gate in the same tick. The bookings that ensure it are in `rules/spacing.stet`.

**Waiting,** in `rules/waiting.stet` and `rules/airport.stet`:
- A request that has no way waits just when it's yours and fewer than 12 are waiting.
- Unless it's cancelled, a journey of yours owes one suitcase fewer for each that leaves its desk, and otherwise owes the same, whatever is drawn. It's open or waiting until it owes none, though it's only tested that an open one keeps sending. One that has ended or been cancelled never sends again.
- After every tick, request, stroke and cancellation, no waiting journey has a way. None is started while an older one has a way, counting those of yours that a stroke has displaced. The timetable's displaced journeys, and all shortcuts, come after them.
- A waiting journey has no route, so no color is kept for it, apart from those that its suitcases still need.
- The timetable's new journeys and shortcuts never take the last free color on the way that a waiting journey wants just then, which is its pale line. The timetable's requests give way for no other reason. Nothing limits how long a journey may wait.
- Only a tick moves a suitcase, so no request, stroke, cancellation or repainting touches one.
- Only requests and strokes change "refused", "rerouted" and "accepted lately". They move as time passes because the timetable makes requests too.

**Repainting,** in `rules/sorter.stet` and `rules/airport.stet`:
- A pick is taken just when its line is there, the color is free on that belt, and no suitcase has the old one on top. Otherwise nothing changes, and the reason that's given is true.
- The line keeps its exit, what it pastes and where it leads, and its old color is free. The lines and desks that pasted the old color paste the new one. No other line changes, so journeys that shared it still do.
- Every journey keeps its route and what it owes, and is open or waiting as it was. No request gains or loses a way, and nothing changes that the heading's figures are worked out from.
- A belt's free colors are just those that mean nothing on it.

**Belts,** in `rules/works.stet`:
- The belts are just as the viewer last drew or erased them, except that one may still be waiting to go or to turn round. None runs into a desk, out of a gate or against another.
- A belt is never lifted while a color means something on it, and so never from under a suitcase. A closing belt goes in the tick that its last color comes free.
- No journey is left on a closing belt. It's moved, and is only cut off if it would be refused straight after the stroke. Colors that its suitcases still need count as taken, and a belt that's still waiting to turn round doesn't count as a way.
- Each journey that a stroke moves or cuts off gets a new answer, which gives its new route or says that it has none.
- Unless one of its belts is closed, an open journey only ever moves to a shorter route.

### Only tested
- The route is the best one. A new journey goes up to a tenth further to share colors, and one that moves to a shortcut takes the fewest belts. That's compared with trying every route, on small networks that have loops, and full and closed belts.
- The list: its states, its counts and which rows stay. Generated requests, strokes and cancellations are compared with a count of the suitcases on the belts.
- That your requests are for 16 suitcases, and that the timetable never cancels one.
- A waiting journey calls no aircraft and flashes nothing, and a stroke doesn't count it again. Giving way leaves all three figures alone.
- At Busy, nine in ten of those that wait start within a minute. Over 1,000 airports it was 559 of 593, and half took under 17 seconds. The slowest took 113.
- Journeys do move to shortcuts, including a belt that has turned round.
- An open journey keeps sending until it has sent all that were asked for, and the viewer's go first. So it does end, and erased belts do go. That's tried with generated requests and strokes.
- Repainting leaves a waiting journey waiting for the same thing, colors or belts. A choice outlasts a move to a shortcut that comes before its line, and later lines take no notice of it.
- The counts, the aircraft and the flashes on full belts. A suitcase doesn't wait for its aircraft, so on a short route it can go in before that has landed.
- That the journeys are just those that the panel showed as they were asked for, over drawn steps in its two fields. That an answer stays with its own desk and city, and that a picked city has no other words in its place, are also checked as the page runs.
- That the picture follows a drag, any gate comes clear of the panel and the floor stays in sight, from generated views in six windows. Close up, a corner of the floor may have no belts in it.
- A city's name or its code picks that city. All 210 are tried.
- The first belts lead from every desk to every gate. The timetable reaches all 210 gates within ten minutes, and over a hundred at once.
- Rush's figures, every ten minutes for three hours, with three timetables. Run natively with 60 more, the lowest at any tick after the first two minutes were 121 destinations and 274 suitcases. Each level also recovers after you've crowded a few cities.
- All that's shown, and what the pointer and the keys do. Tests open the page with a GPU, look in the picture for each kind of thing, and read the panels. That GPU is software, so the frame rate on a real one hasn't been measured.

## Limits
Asking for a journey:
- A city is only found without its accents, so "Sao Paulo" works and "São Paulo" doesn't. Nor does "Xi’an" with a curly apostrophe.
- Unless you type a code, Enter picks the first city in the alphabet that contains what you typed. So "Lon" picks Barcelona.
- Enter takes the focus out of the city's field, so any letters that you type next are shortcuts.
- Each repeated click or key press on a gate asks for another journey, and a right click asks for one too.
- Escape doesn't back out of a list of desks that the pointer opened. If the arrows have moved in it, Chromium reports the desk that they reached as chosen, and the page can't tell that from a click.
- Cancelling a journey that was cut off brings back its old "Accepted", above "Cancelled".
- The panel says "No journey goes there now" of a city even while a journey there is Arriving.

Tapping and repainting:
- A tap on a busy junction often peels a suitcase instead. A tap on the heading goes through it, so Erase can close a belt that's hidden there.
- A pick may have to be made many times. A shared line can refuse picks for 20 seconds on end, and while the airport is paused, the suitcase that's in the way stays there.
- A repainting can be undone by a shortcut further on, or by closing any belt of the journey's route, since the journey then gets new lines.
- A journey's last sticker can't be repainted. It's read at the gate, which shows no table.
- In a high-contrast theme, the stickers in a junction's table can't be seen.

The airport:
- Nothing is saved, so a reload brings back the first airport, without your belts or journeys.
- Drawing belts may not raise "accepted lately". A second bridge each way doesn't.
- Nothing limits how long a journey may wait. At Rush, 14 of 120 requests waited over a minute, and the slowest took three.
- A journey looks just once for a shortcut, after a belt is laid or turns round, and needs a spare color on each belt before the shortcut too. So of four journeys on the bridge two move, and of six none does.
- Suitcases may overlap a little on sharp turns.
- Each waiting journey is searched for in every tick, and a stroke can cut off any number. Natively, 12 add about 1 ms to a tick, and 200 add about 25. With your list open, it and the picture each search again.

## The code
It's in site/src, in three folders.
- **rules/** is the airport, in whole numbers. Read tables.stet, sorter.stet, router.stet and then airport.stet. The router only proposes a route, and the tables decide. waiting.stet has the viewer's waiting journeys, and logbook.stet their list. promises.stet has the terms that the airport's claims use, and proofs/ has the router's lemmas.
- **picture/** draws it, starting from scene.stet. The scene is rebuilt once a tick, which is 0.6 seconds, and shaders move everything in between.
- **page/** has the page's state, the pointer, the keys' cursor, the panels and the list of journeys.

The page uses Stet's look, icons, data_table, gestures, combobox, dialog, menus, shortcuts, toasts and tooltips. It leaves out extra/zoomable, which scales markup. The picture here has to be redrawn by the GPU at each zoom, so it uses extra/gestures, as that guide advises for a canvas.
