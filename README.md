# Why heat pumps underperform

A dashboard for 48 Swedish homes that have the same heat pump and very different bills. It divides their readings into cycles, compares each cycle with the maker's efficiency curve, and splits the excess electricity among overheated radiator water, backup heaters, defrosting and short runs. Warm colors are bad settings, and blues are cold weather.

- **Brush** by dragging across the weather chart or moving its slider, and by ticking installers and house types. The breakdown, the chart of homes and the ranking are redrawn.
- **Click a home,** in the ranking or the chart, for its typical cycles and the setting most worth checking.
- **Open readings** to see your own homes in place of these, from a CSV file. **Add readings** then takes more files, one at a time.
- **Share** what you've found by copying the address. Back undoes a step.

Try ticking Snösparv Kyla. Its homes are less efficient than the fleet's, yet they lose only 1% to settings. They're just in the north.

The sample's readings, homes and installers are made up. So are the curves and the water that each type of house needs, and an opened file is judged against those too. While any file is open, the heading and each home's sheet say "Judged against example curves and house types." The page has no server, and is written in Stet, whose pages are experimental.

    stet run --watch    # serves it at http://127.0.0.1:8080
    stet test
    stet prove
    stet release        # writes the site to site/dist

## The rules

1. Efficiency is always total heat divided by total electricity, with backup heaters included.
2. Expected use and the named differences add up exactly to metered use.
3. Hot water cycles are never judged against the curve for room heating.

The brief leaves the rest open, so these are choices:

| | Put down to a setting | Put down to the weather |
|-|-|-|
| Radiator water | Hotter than that type of house needs at that outdoor temperature | What it does need is part of expected use |
| Backup heater | Heat that the compressor had room to make, and at 0 °C or warmer the rest too | The rest below 0 °C, and all of it while an iced coil is defrosted |
| Defrosting | When the coil's sensor saw no ice, with the backup heat that made up for it | When it did |
| Short runs | Under 20 minutes, from rest to rest, and not touching midnight | Never |

- A cycle is an unbroken stretch of room heating or of hot water, and is judged and brushed by its mean temperatures. Midnight ends it, and so does a gap in the readings.
- Its mean water leaves out defrosts, unless it has nothing else.
- The 0 °C goes by each reading, and not by its cycle's mean. A setting's backup heat is "for hot water" in a hot water run, and otherwise "started early". Backup heat that made up for defrosting a clear coil is the timer's in any weather.
- A clear coil's defrost costs the house the compressor's rated output for those minutes, and the heat that it took back. What the heater didn't supply at once is shared equally among the cycle's working readings, and each one's backup heat is the timer's up to its share.
- A short run is charged with how far the compressor fell short of its curve. If it beat the curve, that's unexplained, and the same goes for a cycle's defrosts.
- Hot water has a curve of its own.
- Standby has its own line, which takes what's used in a pause. What's unexplained has one too, and is negative when a unit beats its curve.
- A heater or a defrost in a pause goes under its own cause. It's priced by the curve for hot water, since nothing says where its heat went.
- Homes are ranked by kWh lost to settings. A setting is only advised if it cost at least 3% of the bill.
- Readings are far from the curve when "Unexplained", in either direction, is over a quarter of what was metered under the brush. The headline, or that home's sheet, then says to check the pump and its meters. "With good settings" reads "–", and the home's ring stays on its dot. Ranks, kWh and advice don't change.
- In the chart of homes, a dot comes before any other home's line or ring, for pointing, clicks and taps. Of two dots that overlap, the one on top wins, which is the lower in the ranking.
- The ranking's column goes by the largest loss under the brush, whatever the search, sort or page: whole kWh from 10 kWh up, one decimal from 1, two from 0.1, and three below that. A loss that would round to zero reads "<1", "<0.1" or "<0.01", and only no loss at all reads "0".
- A search for a setting's name finds the homes that are advised to check it, and the rest read "Nothing stands out" or "Far from the curve". They're found by those words, and sort after every setting, in both directions.
- The reason for "Heating curve" covers only the heating runs whose water was too hot, averaged over their time, and gives their outdoor temperature. Its two water temperatures get a decimal if they'd otherwise read the same. If any heating run under the brush was over 2 degrees too cool, the remedy is to lower the curve only where it's too hot.
- The advice says what its figures cover: its kWh are "on the logged days", and under a weather brush a share is "of the bill in this weather". So is the 3% when no setting stands out.
- A loss is priced by the curves, so it can be more than was metered. No loss is written as over 100%, or as a share of nothing. The headline gives kWh instead, an installer or a house type has "–", and the advice, the tooltips and the weather chart's scale leave the share out.
- In the made-up fleet, a season's cost takes each logged day for a week, at 2 kr a kWh. A file's kronor are for its readings alone, "on the logged days", at the same price. A cost is given to the nearest 10 kr, and one above zero that would round to nothing reads "under 10 kr".
- A breakdown goes by its own metered use, before rounding: whole kWh from 100 kWh up, one decimal from 10, two from 1, and three below that. In a home's sheet, so do the advice's cost and evidence.
- Each breakdown is rounded so that it adds up. Several homes' rounded figures may not add up to the fleet's.

The analysis has these limits:

- **Off the edge of a curve, the edge's value holds,** since the maker promises nothing beyond it. So what water costs above 65 °C is unexplained, and isn't overheating. The made-up fleet stays within the curves, but a file needn't.
- **A tank's temperature is never a loss,** since it's a matter of hygiene. Hot water is judged at the temperature that it had.
- **Real cold has a sharp edge, at 0 °C for every home.** At −0.1 °C a heater beside a busy compressor is the weather's, even if it's only boosting the tank. At 0 °C it's a setting's, even if the pump is too small for the house, the tank is being disinfected, or the house is making up for real frost. An iced coil is taken at its sensor's word in any weather.
- **"Far from the curve" goes by a sum,** so it can miss a fault. Runs or homes that are off in opposite directions cancel out, a short run's shortfall is under "Short runs", and the ranking doesn't show it beside a setting to check. Within a quarter, "With good settings" can still promise too much.
- **Nor does it always mean a fault.** A sound pump can be far from the example curves, or off their edge, and a heater in a pause leaves some of its use unexplained. Under a narrow brush, one run can be enough.
- **A longer log loses more,** since homes are ranked by kWh and not by kWh an hour. So a file's homes each show their hours logged, to one decimal and whatever the brush, in the ranking and the sheet.

## Your own readings

"Open readings" takes a UTF-8 CSV file, which is never sent or saved. Its header names these twelve columns, in any order, and other columns are ignored.

    address,town,installer,house,time,job,outdoor,water,heat,electricity,backup,defrost
    Storgatan 1,Luleå,Norr VVS,Terraced,2026-01-15 06:00,rooms,-20,55,310,200,0,off

| Column | What it holds |
|-|-|
| address, town | Together, a home. Neither is blank |
| installer | Not blank, and the same on all of a home's rows |
| house | 1920s timber, 1970s brick, Terraced or Low-energy, and the same on all of a home's rows |
| time | The start of a five-minute reading, on a multiple of five minutes, by a clock without summer time |
| job | rooms, hot_water or standby |
| outdoor, water | °C to one decimal at most, from −50 to 50 and from 0 to 100 |
| heat, electricity, backup | Whole Wh from 0 to 10,000, but heat may go down to −10,000. The first two leave out the backup heater |
| defrost | off, iced_coil or clear_coil |

- It has commas and decimal points, or semicolons and decimal commas, as its header shows. Quoted cells, blank lines, Windows line endings and a byte order mark are accepted, and rows come in any order.
- A time is written just as above. Spaces around a cell are dropped. Addresses, towns and installers that differ only in how an accented letter is stored are the same, within a file, across files and in a search. Otherwise names go by their spelling, so "Lulea" and "luleå" aren't "Luleå", though a search finds all three. A line of empty cells counts as blank, and any other must have as many cells as the header.
- It may have 500,000 readings, 500 homes and 50 installers.
- A file that breaks any of this, has no readings, or gives one home the same time twice is refused whole, and nothing changes but the message. That lists its first ten bad lines. Where two lines clash, it lists the later and names the earlier. A home's installer and house type are those of its first line.
- Every reading of an opened file counts exactly once, for its own home, and the order of rows changes no figure. With no brush, metered use is the file's electricity plus its backup.
- A gap is never filled in. It ends a cycle, a run beside it isn't short, and the charts of a day or a cycle leave it blank.
- A file's homes that lost the same are ranked by address and then town, as the column of homes sorts: 2 comes before 10, and å goes with a.
- Opening a file clears the brush and closes any home, and so does "Show the sample". Back undoes either, and never carries one fleet's brush or home over to another. Earlier files stay in memory for that, up to 1,000,000 readings in all, and one that's been forgotten must be opened again.
- A home or a run that used no electricity has no efficiency, so it isn't in the charts of efficiency.
- A reload, or a link copied while a file is open, shows the made-up fleet unbrushed, and says that the file must be opened again.
- "Download the sample" saves all the made-up readings in this form.

### Several files

While a file is open, "Add readings" takes one more, with either separator. The dashboard then covers them all, as if their rows were in one file, and the rules above hold for the whole. "Open readings" replaces them all.

- **The order in which files are added changes no figure.**
- **A refused file changes nothing but the message.** But choosing a file calls off one that's still being read, even if the new one is then refused.
- A home that's in several files is one home, and a run can go on from one file into another.
- A file is refused if it gives a home another installer or house type than an earlier file did, or a time that the home already has. So exports can't overlap, even where they agree. The message has the file's own line numbers, and names the first of the earlier files that a line clashes with.
- The limits on readings, homes and installers are for all the files together.
- The heading names the files in the order that they came, and gives the homes, readings and dates of the whole. Two files may have the same name.
- Adding keeps the weather brush and whatever is ticked. It closes any home, and resets the ranking's search and sort, as opening does. Back takes that file out again.
- Each file counts once towards the 1,000,000 readings in memory, and those that are showing are never forgotten. So Back can always take them out one by one. When an earlier file is forgotten, so are those that were added to it.
- "Add readings" is disabled while a file is being read. If Back or Forward leads to other readings meanwhile, the file that was being added is refused.

## Other limits

These are known, and left as they are. REVIEWS.md has an input for each.

- A run that touches midnight is never short, so its loss is unexplained. No run goes on past midnight, in one file or from one into the next.
- A long run's mean can hide overheating. It can also hide a cold night from the brush, and the sheet then says "This home never had such weather."
- The compressor's 7.5 kW is an example figure too, which the page doesn't say. A smaller pump is blamed for a heater that it needs.
- A defrost that's logged as standby splits its run, so real frost can be blamed on short runs.
- An export with a row every 15 minutes is accepted without a warning. Each row is taken for five minutes between two gaps, so no run is short.
- Overlapping exports are refused, even where they agree.
- Choosing a file calls off one that's still being read, and nothing says so.
- A space outside a cell's quotes is refused. A bare `"` as a ditto mark opens a quoted cell, and swallows the rows up to the next one without a warning.
- The ends of the weather brush take whatever is beyond them, though their labels don't say so.
- A home that made no heat isn't in the chart of homes.
- A dot's tooltip can cover the dots below it, until Escape is pressed or the pointer leaves it.
- A run that used no electricity has "an efficiency of –" in its typical cycle.
- A band of the weather chart whose cycles used no electricity says "no cycles".
- A search for "Åkervägen 15, Umeå" finds nothing unless the comma is left out.
- A brush that matches no cycles resets the ranking's search and sort, even partway through a drag.
- After a home is closed, Back may do nothing the first time.

## What's proved

The proofs run from the readings to the rounded figures that the page is given, and hold for any readings whose sums don't overflow. Most of the claims are in site/src/rules/, and those for several files start from site/src/fleets.stet.

All that follows has three limits:

- Reading a file's text, refusing it, and drawing the figures are only tested. So the proofs take it as given that each home has one installer, one house type and no time twice.
- A cycle is judged by its mean temperatures. Water that's too hot for half of a long run and too cool for the rest can show no overheating.
- Faults are measured against example figures: the curves, the water that each house needs, and the compressor's rated output of 7.5 kW at 0 °C. Nothing proves that those fit a real home.

**The three rules**

- **Efficiency** is heat over electricity, to the nearest hundredth. The heat and the electricity both include the backup heater, and none of either is lost in making cycles, judging them or adding them up.
- **Every breakdown adds up** to its metered electricity, to the watt-hour. It still adds up once it's rounded, and rounding moves no line, subtotal or excess by as much as one in its last digit.
- **Hot water** readings are never in a cycle of room heating. A hot water cycle's breakdown is the same whatever the room curve and the house type are, and has nothing under overheated water or short runs. It's always judged against the supplied curve for hot water.

**From a file's rows to its homes**

- **Every row counts once, for its own home.** A home's cycles are made from its own rows and no others. With no brush, metered use is the rows' electricity plus their backup, and likewise for heat.
- **The order of rows changes nothing.**
- **No gap is filled in.** A home's log is split just at its gaps and at midnight, with each reading at its true time, and each piece is divided into cycles by itself.
- **A file's homes are in order of address and then town,** and the ranking keeps the order that it's given among homes that lost the same. How names compare is only tested.

**From several files to one fleet**

- **Joined files have the same figures as one file with all their rows:** the same homes, installers, cycles, dates and count of readings. No row is lost, repeated or changed on the way, so all that's proved of one file holds for several.
- **The order in which files are added changes no figure.**
- **A file that's accepted never takes the files past the limit on readings.** That it's counted with the right earlier files, against a limit of 500,000, is only tested.
- **A brush that's kept when a file is added** has the same weather and house types, and ticks just the installers with the same names. That the page keeps it, and uses the right list of installers, is only tested.

**From readings to causes**

- **A cycle is a true summary** of its own readings: their mean temperatures to the nearest tenth of a degree, their two kinds of defrost, and their backup heat.
- **Backup heat is split as the rules say:** what made up for clear coils, what the cold called for, and what it didn't. None at 0 °C or warmer is put down to the cold, unless an iced coil was being defrosted. Nor is any if the cycle had no ice and the compressor could have made each reading's heat.
- **A run is short** just when it's room heating for under 20 minutes, with standby on both sides and no gap between. A run that starts at midnight, ends at it or crosses it is never short.
- **Expected use** is a cycle's heat over its own curve's efficiency, with radiator water no hotter than the house needs. A curve is read to within a hundredth of the straight lines between its points, and the water that's needed and the rated output follow straight lines too.
- **Each cause has its cost,** in a run or a pause. Overheating costs the extra electricity that the curve needs because the water was hotter than the house needs. That's counted on the compressor's ordinary work, which leaves out the heater and defrosts. Backup heat and defrosts cost what they used, less what the curve needs for the same heat with no overheating. Standby is the rest of a pause's electricity.
- **Overheating and the weather don't move each other's cost.** Turning overheated water further up leaves a cycle's weather lines alone, and more cold backup or frost leaves its overheating alone.
- **Nothing hides in "Unexplained" or "Short runs".** In every run they come to how far the compressor's ordinary work was from its curve, less what any defrost beat it by, to within 3 Wh. A short run is charged with all of that if it's a loss, and no other run with any.
- **No setting is blamed** in a cycle that doesn't have its fault. Nor does any loss, to a setting or to the weather, ever show as a saving.

**From cycles to the dashboard**

- **A brush's totals** have each selected cycle once and no other, in heat, in electricity and in every part. That goes for a home, the breakdown, the weather chart, and the figures beside each installer and house type.
- **A brush selects** the cycles whose mean outdoor temperature is within its degrees, in the homes that match what's ticked. Each end of the scale also takes whatever is beyond it.
- **The ranking** has each chosen home with any cycle in that weather, once, in order of its loss to settings. Neither of the weather's lines is in that loss, and "With good settings" takes off just that loss.
- **Readings are far from the curve** just when over a quarter of their bill is unexplained, and they're then promised no efficiency with good settings. Showing the warning is only tested.
- **The advice** is the setting that cost most, never the weather, and is given just when one cost at least 3% of the bill.
- **The water that the advice quotes is hotter than the water that would do,** by at least a tenth of a degree. Both are means over just the heating runs that were too hot, and a run that's over 2 degrees too cool is always noticed. That the two still read differently once they're written out is only tested, as are the other settings' reasons.
- **No setting is advised beside zero kWh.** In a home's sheet its rounded cost is above zero. In the ranking a loss is the nearest figure, or else marked as too small to show, and is zero only if nothing was lost.
- **The decimals** of a breakdown and of the ranking change at the sizes in the rules.
- **A run is "With backup heat"** just when it had any, unless it's short or for hot water.

## What's only tested

- **The figures themselves:** the points of the two curves, and each house type's water. The claims take those as given. rules/model.tests has a second copy, in a plain model that calls none of the analysis. Every cycle has to match that model to the watt-hour, in the whole fleet and in generated days, with gaps and without.
- **Joining a made-up home's days into its log,** with the right house type. The same comparison covers that.
- **Reading a file, and refusing one.** That includes that a home has one installer and house type, and no time twice, however its accents are stored. Each column is tried at its limits, the bad lines of generated files are compared with a plain model, and the downloaded sample has to read back to the last reading. A file of the largest size is opened, and one with a reading more is refused.
- **Checking a file against earlier ones,** with the limits on homes and installers. Its bad lines are compared with the same model, and generated files, in a shuffled order, have to be refused just when their rows pasted together are. Files are added up to 500,000 readings, and one more is refused.
- **That a refused file changes nothing but the message,** changing fleets, Back and reloading. So is which files the page joins, and which it forgets.
- **The heading, the sentence about example curves, and the hours logged.**
- **That mean temperatures are good enough for the made-up fleet.** Judging a reading at a time gives each of its homes the same parts to within 1% of its bill. Apart from overheating and what's unexplained, they're also within 8% of themselves and 5 Wh. A file's homes can be much further off.
- **That the heater's line for real cold is the weather's.** The share that goes to a defrost timer is an estimate. A home is run again with drawn settings and with good ones, and that line has to agree to within 2% of the bill.
- **That the advice is right.** The analysis never sees the settings that the readings were made with. Its advice names a real fault in every faulty home, and no weather brush makes it name a sound setting. The made-up pumps follow the same curves, so this says nothing about real ones.
- **Writing the figures out,** with their decimal points and "<". Every share on the page is read for odd readings of each job and defrost, and has to be from 0 to 100%. The ranking's column is compared with a plain model in every band of weather.
- **Kronor,** including that a cost above zero never reads as 0 kr, and that the advice's are for its own setting alone.
- **Search and sort.** Each town, house type, installer and advice has to find just the rows that show it.
- A home's mean temperature, the rest of the evidence for the advice, the choice of typical cycles, and the address.
- **All that's drawn,** and that the page passes the brush to the proved functions. Page tests read back the figures, bars, lines and gaps, open files of extreme readings, check that hot water is drawn against its own curve, interrupt drags, point at and tap the homes' dots, and check seven widths from a phone's up.

No rule relies on a check at run time. A sum that overflowed would panic, and wouldn't give a wrong figure.

## The code

site/src/rules/ is the analysis, which knows nothing of the page, and its lemmas/ has the steps of the longer proofs. sample/ makes up the fleet, file/ reads and writes the CSV, fleets.stet holds either kind of fleet and joins files, dashboard.stet has the state, and views/ draws it. package.stet bars the page from making requests or using the browser's storage.

Each file is held by itself, and the ones that are showing are joined afresh whenever Add, Back or Forward changes them. At 500,000 readings that holds the page for 0.3 to 1.4 s.

It uses Stet's look, data table, dialog, tabs, tooltips, range slider, file button and icons. The rest of the uploads part is for sending files, which this never does. There's no part for charts, so those are drawn here. The waterfall and a cycle's account don't use the data table, since they're sums whose lines must stay in order and be seen whole.
