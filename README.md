# Six Stickers for Every Suitcase

An airport at night, drawn in the browser by WebGPU. Suitcases ride from 24 desks to 210 gates, and none of them says where it's going. Each junction reads the color of the top sticker, looks it up in its own table, picks an exit and pastes on another. There are only six colors. The threads on the belts are those tables: one for each color in use, changing at each junction, and merging where journeys share the rest of their way.

    stet run     # serves it at http://127.0.0.1:8080
    stet prove   # proves the claims
    stet test    # runs the tests, some of them in Chromium

## What you can do
- **Tap a suitcase** to peel it. Each sticker flies back to the belt where it was on top.
- **Tap a junction** to read its table.
- **Tap a desk and a gate,** or type a city, to request a journey. You're shown what it shares, or which full belts made it go round or be refused.
- **Draw belts,** erase them, or draw against one to turn it round. Journeys move to your shortcuts and off your closures. A belt flashes when it's asked for a seventh color, so draw round those and watch "accepted lately" rise.
- Drag and zoom, pause or hurry, and set how much traffic the airport's own timetable asks for. With none, you have the belts to yourself. `?` lists the keys.

Nothing is saved, so a reload brings back the first airport.

## The rules
By the way that the tables are kept, as one map from a belt and one of six colors, a sticker on a given belt has at most one meaning, and there is no seventh color.

These are **proved**, in `rules/tables.stet` and `rules/sorter.stet`. No other code can write their fields, so they hold whatever the viewer or the timetable does.
- A suitcase's top sticker always has a meaning, and obeying the tables from there follows the rest of the route that it was promised at its desk. So no color is freed or reassigned while a suitcase depends on it, now or further on.
- A color never goes from one meaning to another without being freed in between.
- Journeys that share their remaining path share a color. Two colors on a belt never mean the same.
- A route is written just when it's an unbroken run of belts, with none twice, and each has a color that's free or can be shared. Otherwise it's refused, and the tables don't change.
- No suitcase is lost. Each gains one sticker at each junction, never loses one, and only leaves the belts from the last one of its route.
- A belt is never lifted while a color means something on it, and so never from under a suitcase.

These are **only tested**.
- Finding the route: that it runs from the desk to the gate that was asked for, goes round a full belt if it can, and is refused only if there's no way. On a small network, that's compared with trying every route.
- Colors do come free, and erased belts do go, once their last suitcase has passed.
- A junction never has two suitcases at once, even while belts are being scribbled and erased. Their corners can still touch on a hairpin.
- The timetable reaches all 210 gates within ten minutes, and over a hundred at once.
- All that's shown. Tests open the page with a GPU, look in the picture for each kind of thing, and read the panels. That GPU is software, so the frame rate on a real one hasn't been measured.

## The code
It's in site/src, in three folders.
- **rules/** is the airport, in whole numbers. Read tables.stet, sorter.stet, router.stet and then airport.stet. The router only proposes a route, and the tables decide.
- **picture/** draws it, starting from scene.stet. The scene is rebuilt once a tick, which is 0.6 seconds, and shaders move everything in between.
- **page/** has the page's state, the pointer and the panels.

The page uses Stet's look, icons, data_table, gestures, combobox, dialog, shortcuts, toasts and tooltips. It leaves out extra/zoomable, which scales markup. The picture here has to be redrawn by the GPU at each zoom, so it uses extra/gestures, as that guide advises for a canvas.
