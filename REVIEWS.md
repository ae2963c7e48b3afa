# Reviews

## January 8, 2027, at 7cc7960

**Tried,** on the built page in Chromium with a set clock: "Leave it another hour" up to the limit, on a workday, across a change of the clocks and after a reload; slow, flat, sinking and late readings; backdating; double clicks; typing into the time fields; two tabs; full storage; a saved bake that was cut short; a bake left for a year; a narrow phone; and recipes of up to 12 stages. Some 3,000 drawn bakes were also followed on time through the rules, with and without a wanted time, and none gained overrun or became late unless that button was pressed. No claim was seen to be false.

Each case has the Country loaf and the usual hours. "Fold on time" means 45, 75, 105 and 135 minutes after mixing.

### Bugs

**1. After a late first reading, dough that has hardly moved is said to have reached its mark.** Mix at 8:00 AM on a Saturday, fold on time, and log these:

| Time | Height | The page says | Shape |
|-|-|-|-|
| 11:30 AM | 45 mm | +29%. "It's ready at 62 mm." | 1:15 PM |
| 12:30 PM | 46 mm | +7%. "It's ready at 76 mm." | 4:44 PM |
| 1:30 PM | 47 mm | **+104%. "The dough has reached its mark."** | **Due now** |
| 2:30 PM | 48 mm | +109%. "The dough has reached its mark." | Due now |
| 3:30 PM | 50 mm | +14%. "It's ready at 77 mm." | 8:47 PM |

- *Right:* at 1:30 the dough isn't known to be ready. It has grown 2 mm in two hours, and is 29 mm short of the mark that the page gave an hour before. One more millimeter can't take it from +7% to +104%, nor two more from +109% to +14%.
- *Seen:* at 1:30 the page asks her to shape at once, stops asking for readings, says "Your dough is running fast", and cuts the proof from 3 h 22 min to 1 h 3 min. Following it means baking dough that hasn't risen. The small print does say that the start is a guess, but it says that in every row.
- Dough that doesn't move at all does it too. Log 45 mm at noon ("It's ready at 56 mm.") and 45 mm at 1:00 PM, and it "has reached its mark", at +96%. With a first reading as early as 10:15, the seventh hourly 45 mm does it.

**2. An edit to some hours lands on other hours, if another tab has removed them.** Open My hours in two tabs. In one, add "in" to Sleep's name, and don't leave the field. In the other, remove Sleep. Press Enter in the first.

- *Right:* nothing changes, and the page says why. README.md promises that of a form about hours that another tab has changed.
- *Seen:* Work, 9:00 to 5:00, is saved as "Sleepin", with no message.
- In a tab that hasn't heard of the removal (`store(…, is_heard: false)` in a page test), setting "Sleep until" to 6:00 AM saves Work as 9:00 AM to 6:00 AM, also with no message.
- It's rare. The first was seen in headless Chromium, where the field kept the focus, and a tab that was really frozen caught up as it woke.

### For the owner to decide

These follow README.md, or fall in gaps that it names, but could hurt.

- **A minute's lateness undoes a lie-in.** Mix at 8:30 PM on a Monday, fold on time, chill at 10:55, and press "Leave it another hour" twice, for 8:55 AM. At 8:55 the step is due. At 8:56, while she's still at home, the notice says "Leave the dough in the fridge until 2:55 PM today.", which is in Work, with a warning. Should a time that she chose stay due?
- **A missed chill is dropped, and then asked for again.** On a Saturday, ask for 2:00 PM Monday. Mix at 1:00 PM Sunday, fold on time, shape at 6:15, and miss the chill at 6:45. It's dropped at 7:38. At 7:40 it's due again with a second reminder, now for 1 h 20 min, and at 8:01 it's dropped again. That chill would only make the bread 14 hours early in place of 15.
- **Dough that peaks under its mark and sinks is taken for slow dough.** Mix at 8:00 AM, log 40 mm at 8:15, and then 46, 52, 60, 66, 68, 68, 66, 62 and 58 hourly from 11:15. The mark is 70. After the 58, Shape is still 1 h 17 min off and the proof is doubled, with no word that the dough has fallen.
- **The last stage has no "Chill it now",** even if the recipe allows it. In a recipe that ends with Shape and its proof, she can't record a chill that the plan didn't propose.
- **Without a wanted time, the start has no reminder.** With reminders on and Mix shown as "In 5 h, at 5:00 PM today", nothing comes at 5:00.
- **Picking a start can take longer than README.md's "second or two".** It took 8 s for a time a week off, with two 6-hour rises that can each be chilled for 48 hours, and then a day's rise with ten folds two hours apart.
