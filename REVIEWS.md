# Reviews

## 9 January 2027, at 7d6de9d

I used the built page in Chromium, and the file reader through `stet eval`. I found four bugs. None makes a sum or an efficiency wrong.

These all held:

- **The three rules, and the order of files.** In 60 random fleets with gaps and extreme readings, metered use and efficiency matched my own sums, the terms added up, and hot water had nothing under overheating or short runs. Each fleet read the same as one file and as up to three shuffled files with mixed separators.
- **Adding:** the same file twice, a refused file mended under the same name, overlapping exports, and Back, Forward and reloading among ticks, drags and the slider's keys.
- **Odd cells:** signs, impossible dates, the years 0 and 9999, quotes, line endings and byte order marks.
- **The largest input:** 500,000 readings in one home, in 500 homes, and with 40 spare columns, and a year as 52 weekly files. The slowest took 9.5 s to open. Adding took up to 4.8 s, a home's sheet 2.1 s and a brush 0.5 s.

### Bugs, worst first

The rows below go under this header.

    address,town,installer,house,time,job,outdoor,water,heat,electricity,backup,defrost

**1. The advice says to lower water that it has just called too cool.** Open this home, which has the same water in all weather, and click it.

    Storgatan 1,Lund,Syd Energi,1920s timber,2026-01-15 06:00,rooms,-20,42,400,203,0,off
    Storgatan 1,Lund,Syd Energi,1920s timber,2026-04-15 06:00,rooms,5,42,400,107,0,off

- The page says "Check first: Heating curve. The radiator water averaged 42 °C, where 44 °C would have kept this house warm. Lower the curve a step at a time".
- The reason should support the advice. All of the 0.018 kWh was lost at 5 °C, where the water was 42 °C and the house needs 34 °C. At −20 °C it's already 11 degrees too cool. As it reads, an installer either distrusts the advice or makes a cold house colder.
- A whole day shows it too. With the first file under "For the owner to decide", less its 12:00 row, a loss of 9% is explained by "averaged 42 °C, where 42 °C would have kept this house warm".

**2. A short run that touches midnight isn't counted.** Open this.

    Storgatan 1,Lund,Syd Energi,1920s timber,2026-01-14 23:55,standby,-5,30,0,5,0,off
    Storgatan 1,Lund,Syd Energi,1920s timber,2026-01-15 00:00,rooms,-5,35,320,130,0,off
    Storgatan 1,Lund,Syd Energi,1920s timber,2026-01-15 00:05,rooms,-5,35,320,130,0,off
    Storgatan 1,Lund,Syd Energi,1920s timber,2026-01-15 00:10,standby,-5,30,0,5,0,off

- It should have 0.060 kWh under "Short runs", and advise "Start and stop gap", as the same readings do six hours later. The run lasts ten minutes, from rest to rest, with no gap, and midnight doesn't cut it. README.md's rules and the page's "How the split is made" both call that short, and make an exception only for gaps.
- The page has 0.060 under "Unexplained", a loss of 0 and "Nothing stands out", and calls the run "Steady heating".
- A run from 23:50 to 24:00 also loses its 0.060, as does one from 23:55 to 00:05. In a long log the effect is small: a home with 125,000 five-minute runs was said to have 123,263 short ones.

**3. A refused file throws away a good one that's being added.** Open the ticket's a.csv, and add a good file of 400,000 readings, which takes about 3 s. While the page says "Reading big.csv…", choose a file with only a header by "Open readings".

- "A refused file changes nothing but the message", so the page should end with a.csv and big.csv, 400,003 readings and 52,000 kWh. It does without the refused file.
- It stays at a.csv, 3 readings and 0.335 kWh. The message names only the refused file, and nothing says that big.csv was dropped.

**4. Back does nothing, once, after a home is closed.** In the made-up fleet, tick Terraced and then 1970s brick. Click the first home, close it, and press Back.

- "Back undoes a step", so it should untick 1970s brick. With the two ticked in the other order, Back does undo the second tick.
- Both stay ticked, at 19,625 kWh. Ticking Syd Energi and then Norr VVS in a.csv does the same, and there a second Back undoes the tick.

### For the owner to decide

The program does these on purpose, or README.md leaves them open, but each could mislead or hinder someone with real readings.

- **A long run's mean can hide overheating.** Take a 1920s timber house that heats all day at −5 °C, making 400 Wh a reading. Until noon its water is 33 °C and it uses 119 Wh, and then 50 °C and 170 Wh. It loses 0 to settings, and "No setting stands out". Delete just the 12:00 row, and it loses 3.8 kWh, or 9% of the bill. Mean temperatures have only been shown good enough for the made-up fleet.
- **The compressor's output is an example figure too,** which the sentence about example curves doesn't say. At −35 °C, a compressor that has stopped, with 500 Wh of backup, is told that it "had room to make" 300 Wh, and gets "Backup heater start". A pump that's smaller than the example's 7.5 kW is likewise blamed for a heater that it needs.
- **A pump that beats the example curve gets an impossible "With good settings".** A Low-energy house at 7 °C, with 55 °C water and 600 Wh of heat, is promised an efficiency of 6.59 if it measured 3.16, 11.76 if it measured 4, and 600.00 if it measured 6.
- **The ends of the weather brush take more than their labels say.** "−22 to −20 °C" includes a cycle at −35 °C, and "14 to 16 °C" one at 28 °C. README.md says so, and the page doesn't.
- **Names that look the same can be two homes.** Add a.csv's Luleå row again, with å saved as an a and a combining ring. It's accepted, the ranking has "Storgatan 1, Luleå" twice, and metered use goes from 0.335 to 0.535 kWh.
- **Weekly exports.** One reading that two exports share refuses the second, even if they agree. And where they meet at midnight, a run doesn't go on from one into the other, since midnight ends every cycle.
- **An export with a row every 15 minutes is accepted without a warning.** Each row is taken for five minutes between two gaps, so a pump that starts and stops on every other row has no short runs.
- **A space outside a cell's quotes is refused,** as in `Storgatan 1, "Lund"`, although README.md allows both quotes and spaces around a cell. The message does name the line and the column.

## 9 January 2027, at be3c606

A second look at the same code, in Chromium, where the review above didn't go. I found three more bugs. None makes a sum or an efficiency wrong.

These all held:

- **Homes' sheets.** I read each made-up home's sheet under 27 weather brushes. The advice was always the largest setting in the waterfall, its reason supported it, and the typical cycle showed that fault and added up.
- **The mouse and touch:** double clicks on a home and on Close, Back during a drag, a drag off the chart, scrolling over it, two fingers, 251 quick ticks, and edited addresses. A year's log for four homes was readable on a desktop, and on a phone in dark mode.
- **Changes while a file is read:** Back, "Show the sample", a second file, opening a home, and replacing the file on disk. So did getting earlier files back, up to the limit on memory.
- **Large files of the wrong kind:** JSON, UTF-16, tabs, CR line endings, random bytes, an unclosed quote on line 2, and 5,000,000 readings. Each was refused within 6 s.
- **Content that looks like something else:** markup in names, a file inside a cell, a second header, and a file cut short.

### Bugs, worst first

The rows go under the same header as above.

**1. A backup heater in July is put down to "real cold".** Open this, and click the home. It's 25 °C outside, and a 6 kW heater runs beside the compressor to heat the tank.

    Storgatan 1,Lund,Syd Energi,1920s timber,2026-07-15 06:00,hot_water,25,55,750,246,500,off

- The heater's 0.336 kWh shouldn't be the weather's. SPEC.md asks the page to separate bad settings from cold weather, and there's no cold. With the compressor's heat and electricity set to 0, the same heater rightly gets "Check first: Hot water boost".
- The page has all of it under "Backup heater, in real cold", beside "With 25 °C air". The home loses 0 to settings, and its sheet says "No setting stands out" and "Frost and cold took 45%, which a visit wouldn't change."
- Room heating does the same. With `rooms,12,29,750,118,500,off` the cold took 68%, at 12 °C.
- README.md's table does give the weather all the backup heat that the compressor had no room for, so that rule needs to change too.

**2. Clicking a home's dot in the chart can open another home.** In the made-up fleet, brush 0 to 16 °C. In "Cold, or badly set?", click the middle of the purple dot at 5.8 °C and 3.54, or the pink one above it at 3.67. Both are in plain sight.

- They should open Granstigen 5 and Björkvägen 1, in Malmö. Their colors say "Defrost timer" and "Start and stop gap".
- Both open Ekstigen 6 in Göteborg, whose dot is the red one at 3.25, and whose advice is "Heating curve". It's the same in windows 390, 1,400 and 1,920 pixels wide.
- Six of the eight weather brushes that I tried had such a dot. A file needs no brush, since homes in one town have the same weather. With two homes at 0 °C, whose efficiencies were 3.03 and 2.15, both dots opened the second.

**3. A drag can wipe the ranking's search and sort.** Tick Snösparv Kyla, search for Kiruna, and sort by Efficiency. Drag across the weather chart from its right end to −6 °C.

- The ranking should still have Kiruna's five homes, by efficiency. It does when the same brush, −6 to 16 °C, is dragged from the left. README.md only has opening or adding a file reset them.
- The search is empty, and all ten homes are back in order of rank. It also happens after a click on the last band, which shows "No cycles match", and then Back.

### For the owner to decide

- **A broken pump looks like a healthy one.** Take an hour of `rooms,-5,35,200,190,0,off`. Its efficiency is 1.05 where the curve gives 3.20, and two thirds of its bill is unexplained. "Homes to visit first" gives it 0 and "Nothing stands out". With a heat of 0 it's also left out of the chart of homes, although the ranking shows its efficiency as 0.00.
- **Real frost can be blamed on short runs,** if a pump logs its defrosts as standby. Two 15-minute runs, with standby around them and one `standby` reading of `iced_coil` between, get "Start and stop gap" for 20% of the bill. With that reading's job as `rooms`, nothing stands out. The page's help doesn't say which job a defrost should have.
- **"This home never had such weather" can be untrue.** A home that heats all day, for 12 hours at −15 °C and 12 at −1 °C, says so under a brush of −16 to −14 °C. The brush goes by a cycle's mean, so a pump that never stops has its cold nights averaged away.
- **A search for a home's name, as its sheet writes it, finds nothing.** "Åkervägen 15, Umeå" has no match, and "Åkervägen 15 Umeå" has one.
- **Ditto marks can swallow readings without a warning.** Take three rows with a spare column of notes, whose first and third notes are a bare `"`. The file opens with one reading. That's valid CSV, so only a file that's written by hand or without quoting is at risk.
