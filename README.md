# Why heat pumps underperform

This page shows why homes with the same heat pump have very different bills, and which home is most worth a visit. It compares each pump's readings with the maker's efficiency curve, and splits the excess electricity among overheated radiator water, backup heaters, defrosting and short runs. Warm colors are bad settings, which a visit can mend, and blues are cold weather, which it can't.

It starts with a sample of 48 made-up Swedish homes, and can open your own readings. It has no server, and your files are never sent or saved.

## Find the home to visit first

Run `stet run --watch` in this folder, and go to http://127.0.0.1:8080. Save these lines as small.csv, press "Open readings", and choose that file.

```csv
address,town,installer,house,time,job,outdoor,water,heat,electricity,backup,defrost
Storgatan 1,Luleå,Norr VVS,Terraced,2026-01-15 06:00,rooms,-20,55,310,200,0,off
Storgatan 1,Luleå,Norr VVS,Terraced,2026-01-15 06:05,rooms,-20,55,310,200,0,off
Storgatan 1,Luleå,Norr VVS,Terraced,2026-01-15 06:10,hot_water,-20,55,280,200,70,off
Storgatan 1,Lund,Syd Energi,1920s timber,2026-01-15 06:00,standby,-5,30,0,5,0,off
Storgatan 1,Lund,Syd Energi,1920s timber,2026-01-15 06:05,rooms,-5,35,320,130,0,off
Storgatan 1,Lund,Syd Energi,1920s timber,2026-01-15 06:10,rooms,-5,35,320,130,0,off
Storgatan 1,Lund,Syd Energi,1920s timber,2026-01-15 06:15,standby,-5,30,0,5,0,off
```

The headline then says "In 2 homes, bad settings wasted 15% of the electricity, or under 10 kr on the logged days. Frost and cold took 0%."

The ranking, "Homes to visit first", starts with Storgatan 1 in Luleå, which lost 0.085 kWh to its settings. The home in Lund lost 0.060. Click the first, there or in the chart of homes, to open its sheet. That has its typical cycles and says "Check first: Heating curve". Its radiator water averaged 55 °C, where 45 °C would have kept the house warm.

To *brush* is to narrow the page to some weather or some homes. Drag across the weather chart or move its slider, or tick installers and house types, and the breakdown, the chart of homes and the ranking are redrawn. Press "Show the sample" and tick Snösparv Kyla, for example. Its homes are less efficient than the fleet's, yet they lose only 1% to settings, since they're just in the north. Back undoes a step, and you can share what you've found in the sample by copying the address.

## What's proved, and what's only tested

The sums are proved, from the readings to the rounded figures that the page is given. Reading a file and drawing the page are only tested. The proofs show that the page follows [its rules](#the-rules), and not that those fit a real home, so read [the limits](#the-limits) too.

`stet prove` proves these for any readings whose sums don't overflow. It takes as given that each home has one installer, one house type and no time twice.

- **The owner's three rules hold.** Efficiency is right to the nearest hundredth. Every breakdown adds up to the watt-hour, and still does once it's rounded. A hot water cycle is judged by the supplied curve for hot water, whatever the room curve and the house type are.
- **Every row counts once, for its own home and at its true time,** and no gap is filled in. Several files give the same figures as one file with all their rows, and the order of rows or files changes no figure.
- **Each cycle is a true summary of its own readings.** Its backup heat is split as the rules say, and it's short just when they say so. A run is listed "With backup heat" just when it had any, unless it's short or for hot water.
- **Expected use and each cause's cost are as the rules say,** and so is the reading of a curve. No setting is blamed in a cycle that doesn't have its fault, and no loss ever shows as a saving. Turning overheated water further up leaves a cycle's weather lines alone, and more cold backup or frost leaves its overheating alone.
- **Nothing hides in "Unexplained" or "Short runs".** In every run they come to how far the compressor's ordinary work was from its curve, less what any defrost beat it by, to within 3 Wh.
- **A brush selects the right cycles, and its totals have each of them once.** That goes for a home, the breakdown, the weather chart, and the figures beside each installer and house type.
- **The order of the ranking and the choice of advice follow their rules.** So do the figure for "With good settings", and whether readings are far from the curve.
- **Breakdowns and the ranking are rounded as the rules say,** and no setting is advised beside zero kWh.
- **The water that the advice quotes is hotter than the water that would do,** by at least a tenth of a degree. Both are means over just the runs that were too hot, and a run that's too cool is always noticed.
- **An accepted file never takes the files past the limit on readings that it's given.** A brush that's kept for an added file has the same weather, house types and installers' names.

No rule relies on a check at run time. A sum that overflowed would panic, and wouldn't give a wrong figure.

`stet test` only tests the rest:

- **The points of the curves and each house type's water** have a second copy in rules/model.tests, a plain model that calls none of the analysis. Every cycle of the sample, and of generated days with gaps and without, has to match it to the watt-hour. That also covers putting a made-up home's days together.
- **Reading, refusing and adding files** are tried at every limit, up to 500,000 readings and one more. The bad lines of generated files are compared with a plain model, and several files have to be refused just when their rows pasted together are. The downloaded sample has to read back to the last reading.
- **The page's state** is tried in a browser. That's the address, Back and reloading, which files are joined and forgotten, and passing the right brush, files and limit to the proved code.
- **All that's written or drawn** is read back, including the warnings, the reasons for the advice, shares, kronor, hours, search, sort and how names compare. So are a home's mean temperature and the choice of typical cycles. The tests open extreme readings, interrupt drags, point at and tap the dots, and try seven widths from a phone's up.
- **The advice is right for the sample,** whose settings the analysis never sees. It names a real fault in every faulty home, and no weather brush makes it name a sound setting. The made-up pumps follow the same curves, so this says nothing about real ones.
- **Two estimates are good enough for the sample.** Judging a reading at a time, and not by a cycle's means, gives each home the same parts to within 1% of its bill. Apart from overheating and what's unexplained, they're also within 8% of themselves and 5 Wh. And a heater's cost in real cold is the same to within 2% of the bill, whatever the settings.

## The rules

The owner's brief, SPEC.md, gives three rules. It leaves the rest open, so those are choices.

1. Efficiency is always total heat divided by total electricity, with backup heaters included.
2. Expected use and the named differences add up exactly to metered use.
3. Hot water cycles are never judged against the curve for room heating.

### Cycles and causes

| | Put down to a setting | Put down to the weather |
|-|-|-|
| Radiator water | Hotter than that type of house needs at that outdoor temperature | What it does need is part of expected use |
| Backup heater | Heat that the compressor had room to make, and at 0 °C or warmer the rest too | The rest below 0 °C, and all of it while an iced coil is defrosted |
| Defrosting | When the coil's sensor saw no ice, with the backup heat that made up for it in any weather | When it did see ice |
| Short runs | Room heating for under 20 minutes, with standby just before and after it | Never |

- A cycle, or run, is an unbroken stretch of room heating or of hot water. It's judged and brushed by its mean temperatures, to the nearest tenth of a degree. Its mean water leaves out defrosts, unless it has nothing else.
- Midnight ends a cycle, and so does a gap in the readings. A run that touches either is never short, so its shortfall is unexplained. A gap is never filled in, and the charts of a day or a cycle leave it blank.
- Expected use is a cycle's heat over its own curve's efficiency, with radiator water no hotter than the house needs. Hot water has a curve of its own, and nothing under overheating or short runs.
- A curve is read to within a hundredth of the straight lines between its points. The water that a house needs and the compressor's rated output follow straight lines too.
- Overheating costs the extra electricity that the curve needs for the hotter water. That's counted on the compressor's ordinary work, which leaves out the heater and defrosts.
- Backup heat and defrosts cost what they used, less what the curve needs for the same heat with no overheating. A short run costs how far the compressor fell short of its curve. If a short run or a cycle's defrosts beat the curve, that's unexplained.
- The 0 °C goes by each reading, and not by its cycle's mean. A setting's backup heat is "for hot water" in a hot water run, and otherwise "started early".
- A clear coil's defrost costs the house the compressor's rated output for those minutes, and the heat that it took back. What the heater didn't supply at once is shared equally among the cycle's working readings, and each one's backup heat is the timer's up to its share.
- A heater or a defrost in a pause goes under its own cause, and is priced by the curve for hot water, since nothing says where its heat went. The rest of a pause's electricity is "Standby".
- "Unexplained" takes what's left, and is negative when a unit beats its curve.

### Brushing, ranking and advice

- A brush selects the cycles within its degrees, in the homes that match what's ticked. Each end of the scale also takes whatever is beyond it.
- The ranking has each chosen home with any cycle in that weather, in order of kWh lost to settings. A file's homes that lost the same go by address and then town, as the column of homes sorts: 2 comes before 10, and å goes with a.
- The advice is the setting that cost most, and is given just when that's at least 3% of the bill. "With good settings" takes off just the loss to settings.
- Readings are far from the curve when "Unexplained", in either direction, is over a quarter of what was metered under the brush. The headline, or that home's sheet, then says to check the pump and its meters. "With good settings" reads "–", and the home's ring stays on its dot. Ranks, kWh and advice don't change.
- A search for a setting's name finds the homes that are advised to check it. The rest read "Nothing stands out" or "Far from the curve", are found by those words, and sort after every setting in both directions.
- The reason for "Heating curve" covers only the heating runs whose water was too hot, averaged over their time, and gives their outdoor temperature. Its two water temperatures get a decimal if they'd otherwise read the same. If any heating run under the brush was over 2 degrees too cool, the remedy is to lower the curve only where it's too hot.
- The advice says what its figures cover. Its kWh are "on the logged days", and under a weather brush a share is "of the bill in this weather". So is the 3% when no setting stands out.
- In the chart of homes, a dot comes before any other home's line or ring, for pointing, clicks and taps. Of two dots that overlap, the one on top wins, which is the lower in the ranking.
- A home or a run that used no electricity has no efficiency, so it isn't in the charts of efficiency.

### How figures are written

- A breakdown goes by its own metered use, before rounding. It has whole kWh from 100 kWh up, one decimal from 10, two from 1, and three below that. In a home's sheet, so do the advice's cost and evidence.
- Each breakdown is rounded so that it adds up, and no line, subtotal or excess moves by as much as one in its last digit. Several homes' rounded figures may not add up to the fleet's.
- The ranking's column goes by the largest loss under the brush, whatever the search, sort or page. It has whole kWh from 10 kWh up, one decimal from 1, two from 0.1, and three below that. Each loss is the nearest figure, but one that would round to zero reads "<1", "<0.1" or "<0.01", and only no loss at all reads "0".
- A loss is priced by the curves, so it can be more than was metered. No loss is written as over 100%, or as a share of nothing. The headline gives kWh instead, an installer or a house type has "–", and the advice, the tooltips and the weather chart's scale leave the share out.
- Electricity costs 2 kr a kWh. In the sample, a season's cost takes each logged day for a week. A file's kronor are for its readings alone, "on the logged days". A cost is given to the nearest 10 kr, and one above zero that would round to nothing reads "under 10 kr".
- A file's homes each show their hours logged, to one decimal and whatever the brush, in the ranking and the sheet. While any file is open, the heading and each sheet say "Judged against example curves and house types."

### What a file may hold

A file is UTF-8 CSV. Its header names these twelve columns, in any order, and other columns are ignored. "Download the sample" saves all the made-up readings in this form.

| Column | What it holds |
|-|-|
| address, town | Together, a home. Neither is blank |
| installer | Not blank, and the same on all of a home's rows |
| house | 1920s timber, 1970s brick, Terraced or Low-energy, and the same on all of a home's rows |
| time | The start of a five-minute reading, written just like 2026-01-15 06:00, on a multiple of five minutes, by a clock without summer time |
| job | rooms, hot_water or standby |
| outdoor, water | °C to one decimal at most, from −50 to 50 and from 0 to 100 |
| heat, electricity, backup | Whole Wh from 0 to 10,000, but heat may go down to −10,000. The first two leave out the backup heater |
| defrost | off, iced_coil or clear_coil |

- It has commas and decimal points, or semicolons and decimal commas, as its header shows. Quoted cells, blank lines, Windows line endings and a byte order mark are accepted, and rows come in any order.
- Spaces around a cell are dropped. A line of empty cells counts as blank, and any other must have as many cells as the header.
- Addresses, towns and installers that differ only in how an accented letter is stored are the same, within a file, across files and in a search. Otherwise names go by their spelling, so "Lulea" and "luleå" aren't "Luleå", though a search finds all three.
- The open files may have 500,000 readings, 500 homes and 50 installers between them.
- No home has the same time twice, in one file or across several. So exports can't overlap, even where they agree.
- A file that breaks any of this, or has no readings, is refused whole, and nothing changes but the message. That lists its first ten bad lines, by their numbers in that file. A clash is listed at the later line, and names the earlier line or the first earlier file that it's with. A home's installer and house type are those of its first line.
- With no brush, metered use is the files' electricity plus their backup, and likewise for heat.

### Opening and adding files

- "Open readings" replaces all that's showing. It clears the brush, closes any home, and resets the ranking's search and sort, and so does "Show the sample".
- While a file is open, "Add readings" takes one more, with either separator. The page then treats them as one file, so a home that's in several is one home, and a run can go on from one into another. Adding keeps the brush, and resets the rest as opening does.
- The heading names the files in the order that they came, and gives the homes, readings and dates of the whole. Two files may have the same name.
- Back undoes opening, adding or showing the sample, and never carries one fleet's brush or home over to another.
- Earlier files stay in memory for that, up to 1,000,000 readings in all, and each file counts once. Those that are showing are never forgotten, so Back can always take them out one by one. When an earlier file is forgotten, so are those that were added to it.
- A forgotten file, a reload, or a link that was copied while a file was open shows the sample unbrushed, and says that the file must be opened again.
- Choosing a file calls off one that's still being read, without saying so, even if the new one is then refused. "Add readings" is disabled while a file is being read. If Back or Forward leads to other readings meanwhile, the file that was being added is refused.

## The limits

These are known, and are left as they are.

- **Every home is held to example figures,** even one from your own file. The curves, the water that each type of house needs, and the compressor's rated output of 7.5 kW at 0 °C are all made up. The page doesn't say so of the 7.5 kW, and a smaller pump is blamed for a heater that it needs.
- **A long run's mean can hide things.** Water that's too hot for half of it and too cool for the rest can show no overheating. A cold night can be hidden from the brush, and the sheet then says "This home never had such weather." A file's homes can be much further off than the sample's.
- **Off the edge of a curve, the edge's value holds,** since the maker promises nothing beyond it. So what water costs above 65 °C is unexplained, and isn't overheating. The sample stays within the curves, but a file needn't.
- **A tank's temperature is never a loss,** since it's a matter of hygiene. Hot water is judged at the temperature that it had.
- **Real cold has a sharp edge, at 0 °C for every home.** At −0.1 °C a heater beside a busy compressor is the weather's, even if it's only boosting the tank. At 0 °C it's a setting's, even if the pump is too small for the house, the tank is being disinfected, or the house is making up for real frost. An iced coil is taken at its sensor's word in any weather.
- **"Far from the curve" can miss a fault,** since it goes by a sum. Runs or homes that are off in opposite directions cancel out, and a short run's shortfall is under "Short runs". Within a quarter, "With good settings" can still promise too much.
- **"Far from the curve" doesn't always mean a fault.** A sound pump can be far from the example curves, or off their edge, and a heater in a pause leaves some of its use unexplained. Under a narrow brush, one run can be enough.
- **A longer log loses more,** since homes are ranked by kWh and not by kWh an hour.
- **Some logs are misread without a warning.** A defrost that's logged as standby splits its run, so real frost can be blamed on short runs. In an export with a row every 15 minutes, each row is taken for five minutes between two gaps, so no run is short.
- **Quotes are read strictly.** A space outside a cell's quotes is refused. A bare `"` as a ditto mark opens a quoted cell, and swallows the rows up to the next one without a warning.
- **The ranking shows a setting to check in place of "Far from the curve",** for a home that has both. Its sheet has the warning.
- **Using no electricity reads oddly.** Such a run has "an efficiency of –", and a band of the weather chart whose cycles used none says "no cycles".
- **The charts leave some things out.** The labels at the ends of the weather brush don't say that they take what's beyond them. A home that made no heat isn't in the chart of homes. A dot's tooltip can cover the dots below it, until Escape is pressed or the pointer leaves it.
- **A search has two quirks.** "Åkervägen 15, Umeå" finds nothing unless the comma is left out. A brush that matches no cycles resets the search and the sort, even partway through a drag.
- **Back may do nothing the first time,** after a home is closed.

## The code

The page is written in Stet, whose pages are experimental. `stet release` writes the site to site/dist, and package.stet bars it from making requests or using the browser's storage. The rest is in site/src:

| Where | What it has |
|-|-|
| rules/ | The analysis and most of the claims. It knows nothing of the page. Its lemmas/ has the steps of the longer proofs |
| sample/, file/ | Making up the sample, and reading and writing CSV |
| fleets.stet | A fleet of homes, and whether it's the sample or some files |
| joining.stet, lemmas/ | Joining files, and its proofs |
| memory.stet | The files that are kept for Back |
| dashboard.stet, place.stet | The page's state, and its address |
| views/ | What's drawn |
| helpers/ | What the tests share: the files that they open, the figures that they expect, the steps that they take, and reading the screen |

A module's tests are beside it, and opening.tests and adding.tests follow a file through the whole page. Spec functions and the tests' plain models may look like copies of the code that they check. Keep them apart from it, so that one slip can't be in both.

Each file is held by itself, and the ones that are showing are joined afresh whenever Add, Back or Forward changes them. At 500,000 readings that holds the page for 0.3 to 1.4 s.

The page uses Stet's look, data table, dialog, tabs, tooltips, range slider, file button and icons. The rest of the uploads part is for sending files, which this never does. There's no part for charts, so those are drawn here. The waterfall and a cycle's account don't use the data table, since they're sums whose lines must stay in order and be seen whole.
