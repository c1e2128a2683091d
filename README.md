# Why heat pumps underperform

A dashboard for 48 Swedish homes that have the same heat pump and very different bills. It divides their readings into cycles, compares each cycle with the maker's efficiency curve, and splits the excess electricity among overheated radiator water, backup heaters, defrosting and short runs. Warm colors are bad settings, and blues are cold weather.

- **Brush** by dragging across the weather chart or moving its slider, and by ticking installers and house types. The breakdown, the chart of homes and the ranking are redrawn.
- **Click a home,** in the ranking or the chart, for its typical cycles and the setting most worth checking.
- **Share** what you've found by copying the address. Back undoes a step.

Try ticking Snösparv Kyla. Its homes are less efficient than the fleet's, yet they lose only 1% to settings. They're just in the north.

The readings, the curves, the homes and the installers are all made up. The page has no server, and is written in Stet, whose pages are experimental.

    stet run --watch    # serves it at http://127.0.0.1:8080
    stet test
    stet prove
    stet release        # writes the site to site/dist

## The rules

1. Efficiency is always total heat divided by total electricity, with backup heaters included.
2. Expected use and the named differences add up exactly to metered use.
3. Hot water cycles are never judged against the curve for room heating.

The brief leaves the rest open, so these are choices:

| | Put down to a setting | Put down to the weather |
|-|-|-|
| Radiator water | Hotter than that type of house needs at that outdoor temperature | What it does need is part of expected use |
| Backup heater | Heat that the compressor had room to make | The rest, made while it was flat out or defrosting |
| Defrosting | When the coil's sensor saw no ice | When it did |
| Short runs | Under 20 minutes, from rest to rest | Never |

- A cycle is an unbroken stretch of room heating or of hot water, and is judged and brushed by its mean temperatures. Midnight ends it, since one day a week is logged.
- Hot water has a curve of its own.
- Standby has its own line. So does what's unexplained, which is negative when a unit beats its curve.
- Homes are ranked by kWh lost to settings. A setting is only advised if it cost at least 3% of the bill.
- A season's cost takes each logged day for a week, at 2 kr a kWh.
- Each breakdown is rounded to kWh so that it adds up. Several homes' rounded figures may differ from the fleet's by a few.

## What's proved

These claims are in site/src/rules/, and hold for any readings whose sums don't overflow.

- **Efficiency** is heat over electricity, to the nearest hundredth. The heat and the electricity both include the backup heater, and none of either is lost in making cycles, judging them, or adding up the cycles and homes that are selected.
- **Every ledger adds up** to its metered electricity, to the watt-hour. So does its rounded form, in which each line is within 1 kWh of the truth.
- **Nothing hides in "Unexplained".** In a run that isn't short, it's how far the compressor's ordinary work was from its curve, to within 3 Wh.
- **Hot water** readings are never in a cycle of room heating. A hot water cycle's ledger is the same whatever the room curve and the house type are, and has nothing under overheated water or short runs.
- **Expected use** is a cycle's heat over the efficiency that's read from its own job's curve. Reading the curve is only tested.
- **No setting is blamed** in a cycle where its fault wasn't found. Finding the faults, and what each one cost, is only tested.
- **The advice** is the setting that cost most, never the weather, and is given just when one cost at least 3% of the bill.
- **The ranking** has each chosen home once, in order of its loss to settings. Which homes and cycles a brush selects is only tested.

## What's only tested

- What each cause cost is checked against cycles worked out by hand, and against a plain model that goes a reading at a time.
- The analysis never sees the settings that the readings were made with. A test checks that its advice names a real fault in every faulty home, and none in the others.
- The weather chart's totals, the evidence for the advice, the choice of typical cycles, and the address.
- All that's drawn. Page tests read back the figures, bars and lines, interrupt drags, and check six widths from a phone's up.

## The code

site/src/rules/ is the analysis, which knows nothing of the page. sample/ makes up the fleet, dashboard.stet has the state, and views/ draws it.

It uses Stet's look, data table, dialog, tabs, tooltips, range slider and icons. There's no part for charts, so those are drawn here. The waterfall and a cycle's account don't use the data table, since they're sums whose lines must stay in order and be seen whole.
