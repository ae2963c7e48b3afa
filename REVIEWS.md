# Reviews

## January 8, 2027, at 7cc7960

**Tried,** on the built page in Chromium with a set clock: "Leave it another hour" up to the limit, on a workday, across a change of the clocks and after a reload; slow, flat, sinking and late readings; backdating; double clicks; typing into the time fields; two tabs; full storage; a saved bake that was cut short; a bake left for a year; a narrow phone; and recipes of up to 12 stages. Some 3,000 drawn bakes were also followed on time through the rules, with and without a wanted time, and none gained overrun or became late unless that button was pressed. No claim was seen to be false.

Each case has the Country loaf and the usual hours. "Fold on time" means 45, 75, 105 and 135 minutes after mixing.

### Bugs

**1. After a late first reading, dough that has hardly moved is said to have reached its mark.** Mix at 8:00 AM on a Saturday, fold on time, and log these:

| Time | Height | The page says | Shape |
|-|-|-|-|
| 11:30 AM | 45 mm | +29%. "It's ready at 62 mm." | 1:15 PM |
| 12:30 PM | 46 mm | +7%. "It's ready at 76 mm." | 4:44 PM |
| 1:30 PM | 47 mm | **+104%. "The dough has reached its mark."** | **Due now** |
| 2:30 PM | 48 mm | +109%. "The dough has reached its mark." | Due now |
| 3:30 PM | 50 mm | +14%. "It's ready at 77 mm." | 8:47 PM |

- *Right:* at 1:30 the dough isn't known to be ready. It has grown 2 mm in two hours, and is 29 mm short of the mark that the page gave an hour before. One more millimeter can't take it from +7% to +104%, nor two more from +109% to +14%.
- *Seen:* at 1:30 the page asks her to shape at once, stops asking for readings, says "Your dough is running fast", and cuts the proof from 3 h 22 min to 1 h 3 min. Following it means baking dough that hasn't risen. The small print does say that the start is a guess, but it says that in every row.
- Dough that doesn't move at all does it too. Log 45 mm at noon ("It's ready at 56 mm.") and 45 mm at 1:00 PM, and it "has reached its mark", at +96%. With a first reading as early as 10:15, the seventh hourly 45 mm does it.

**2. An edit to some hours lands on other hours, if another tab has removed them.** Open My hours in two tabs. In one, add "in" to Sleep's name, and don't leave the field. In the other, remove Sleep. Press Enter in the first.

- *Right:* nothing changes, and the page says why. README.md promises that of a form about hours that another tab has changed.
- *Seen:* Work, 9:00 to 5:00, is saved as "Sleepin", with no message.
- In a tab that hasn't heard of the removal (`store(…, is_heard: false)` in a page test), setting "Sleep until" to 6:00 AM saves Work as 9:00 AM to 6:00 AM, also with no message.
- It's rare. The first was seen in headless Chromium, where the field kept the focus, and a tab that was really frozen caught up as it woke.

### For the owner to decide

These follow README.md, or fall in gaps that it names, but could hurt.

- **A minute's lateness undoes a lie-in.** Mix at 8:30 PM on a Monday, fold on time, chill at 10:55, and press "Leave it another hour" twice, for 8:55 AM. At 8:55 the step is due. At 8:56, while she's still at home, the notice says "Leave the dough in the fridge until 2:55 PM today.", which is in Work, with a warning. Should a time that she chose stay due?
- **A missed chill is dropped, and then asked for again.** On a Saturday, ask for 2:00 PM Monday. Mix at 1:00 PM Sunday, fold on time, shape at 6:15, and miss the chill at 6:45. It's dropped at 7:38. At 7:40 it's due again with a second reminder, now for 1 h 20 min, and at 8:01 it's dropped again. That chill would only make the bread 14 hours early in place of 15.
- **Dough that peaks under its mark and sinks is taken for slow dough.** Mix at 8:00 AM, log 40 mm at 8:15, and then 46, 52, 60, 66, 68, 68, 66, 62 and 58 hourly from 11:15. The mark is 70. After the 58, Shape is still 1 h 17 min off and the proof is doubled, with no word that the dough has fallen.
- **The last stage has no "Chill it now",** even if the recipe allows it. In a recipe that ends with Shape and its proof, she can't record a chill that the plan didn't propose.
- **Without a wanted time, the start has no reminder.** With reminders on and Mix shown as "In 5 h, at 5:00 PM today", nothing comes at 5:00.
- **Picking a start can take longer than README.md's "second or two".** It took 8 s for a time a week off, with two 6-hour rises that can each be chilled for 48 hours, and then a day's rise with ten folds two hours apart.

## January 8, 2027, at 68c6271

The code hasn't changed since the review above, so its findings stand, and the bugs here are numbered on from it.

**Tried,** on the built page in Chromium with a set clock: some 40 drawn bakes of the three recipes, a minute at a time, with jar readings and a baker who's 1 to 10 minutes late; mistyped and removed readings; double taps and a held Enter; edits by touch; practice bakes; odd names, years and stage times; a change of time zone; the skipped and the repeated hour; other languages; dark mode; blocked storage; and long recipes, where "Find a start that fits my hours" took 4 s at worst. The three recipes were also followed a minute at a time through the rules, from each clear half-hour start on a Monday, a Saturday and a Sunday. No claim was seen to be false.

Each case has the Country loaf, the usual hours and no wanted time.

### Bugs

**3. The page keeps changing its mind about taking the dough out, and reminds her each time.** Turn reminders on. Mix at 7:30 AM on a Monday, and follow the prompts: fold at 8:00, 8:15, 8:30 and 8:45, and chill at 8:50. Then touch nothing, and watch the fridge notice:

| "Take the dough out of the fridge now.", with a reminder | Then "Leave the dough in the fridge until…" |
|-|-|
| 5:00 PM | at 5:03, until 6:00 |
| 5:16 | at 5:18, until 6:00 |
| 5:31 | at 5:33, until 6:00 |
| 5:45 | at 5:48, until 6:00, and at 5:49, until 6:30 |
| 5:59 | at 6:04, until 6:30 |
| 6:15 | at 6:18, until 6:30 |
| 6:22 | |

- *Right:* the step stays due from 5:00, with one reminder, or is put off once and stays so. She's free throughout, nothing is recorded, no step has a warning, and the bread is ready at 9:35 AM in every row. README.md only promises no fidgeting with a wanted time, but no owner would want this without one.
- *Seen:* seven reminders for one step in 82 minutes, and six reversals. If she answers the first at 5:03, the page asks "Take it out now? It isn't due for another 57 min." With "Ready by" at 11:00 AM Tuesday, the step just stays due.
- A 7:00 AM mix does it too, with nine reminders in two hours.
- Chills also jump, even for a baker who's on time. Mix at 4:00 PM on a Saturday, fold on time, and shape at 9:15. At 10:00 the chill is "In 15 min", and at 10:01 it's "Due now", with the bread 29 minutes later.

**4. Folds come twice as often as the recipe says, though the dough isn't racing or being chilled.** Edit Mix to be a Rest of 60 minutes, and keep its folds. The editor reads "4 folds, every 30 min" and "15 min hands-on, then rests for 1 h". Look at the plan for 8:00 AM on a Saturday.

- *Right:* folds at 8:45, 9:15, 9:45 and 10:15, or else a word that they don't fit in the wait. README.md has folds close up "if the dough races or has to be chilled", and this stage has no jar and no chill.
- *Seen:* folds at 8:30, 8:45, 9:00 and 9:15, with nothing said in the form or the plan. A new stage starts as a 30-minute rest, so giving one folds is enough to meet this.

### For the owner to decide

- **A mistyped height outweighs its correction.** Mix at 8:00 AM on a Saturday, log 40 mm at 8:15, and make the first two folds on time. At 9:15 log 72 for 42, which isn't questioned, and at 9:16 log 42. The page shows "+5% at 42 mm" beside "The dough has reached its mark.", asks for no more readings, and has Shape at 9:50 AM. Removing the 72 from the folded list under the chart mends it, but nothing points her there.
- **A reading is removed by one press, with no question and no way back.** A height can only be logged for now, so it can't be entered again. Removing the first also moves the mark, from 70 mm to 76 in one bake, and makes the next a late first reading, as in bug 1.
- **After a reload, reminders can be silent while their switch shows on.** Chromium plays no chime until she has clicked in the page. If notifications aren't allowed either, only the tab's title changes, and the page doesn't say so.
- **"Propose chilling when it helps" turns itself back on** when she abandons a bake. Should it last, as her hours and the reminder switch do?
- **A step can't be backdated into the repeated hour when the clocks go back.** In New York on November 7, 2027, fold at the first 1:45 AM. At the second 1:25, entering 1:15 for the next fold gets "The step before it was at 1:45 AM today."
