# Sourdough Day Guide

This web page fits a sourdough bake round your sleep and your work. You give it a recipe and the hours in which you're unavailable, and it prompts you for each step. It forecasts the rise from the height of some dough in a jar, and moves the shaping and baking to match. When they would land badly, it says when to use the fridge.

It has no server, and saves everything in your browser. It's written in Stet, whose pages are experimental.

## Running it

    stet run --watch    # serves the page at http://127.0.0.1:8080
    stet test           # runs the tests, some of which need Chromium
    stet prove          # proves the claims
    stet release        # writes the site to site/dist

Under **My hours**, you say when you're unavailable. Under **Recipe**, you pick a recipe or write your own stages. Under **My bake**, you slide to a start that suits you or say when you want the bread, and press each step's button as you begin it. **Try a practice bake** plays a whole day through in a minute, with a pretend clock and dough.

## Following one bake

The page comes set up for a Country loaf, with Sleep from 11:00 PM to 7:00 AM, and Work from 9:00 AM to 5:00 PM on weekdays. Suppose that you open it at 6:00 PM on a Monday.

1. The page shows the first plan in the table below. It has two chills, since you'd otherwise be shaping and baking in the night.
2. Press **Mix now**, and put a lump of the dough in a straight jar.
3. At 6:15, the page asks for the jar's height. Enter 40 and press **Log height**. The page says, "It's ready at 70 mm."
4. Press **Fold now** at 6:45, 7:15, 7:45 and 8:15.
5. After the last fold, log 42 mm. The page says that your dough is running slow, and shows the second plan.
6. Press each step's button when it's due. If you log no more heights, the bread is ready at 8:34 PM on Tuesday.

| Step | First plan | Second plan |
|-|-|-|
| Into the fridge | 9:45 PM | 10:45 PM |
| Out of the fridge, on Tuesday | 7:00 AM | 7:00 AM |
| Shape | 7:30 AM | 7:51 AM |
| Into the fridge | 8:30 AM | 8:45 AM |
| Out of the fridge | 5:00 PM | 5:00 PM |
| Preheat | 5:05 PM | 6:04 PM |
| Bake | 5:50 PM | 6:49 PM |
| Ready to eat | 7:35 PM | 8:34 PM |

## What's proved, and what's only tested

These four promises are proved for any recipe, hours, readings and wanted time:

- **No step lands in unavailable hours without a warning.** A step that you haven't begun has a warning exactly when some minute of it is unavailable.
- **Chilling is proposed only in stages that the recipe allows.** It can't be recorded in any other stage, either.
- **Finished steps keep their recorded times.** Recording another step or a reading doesn't change them, and Undo takes back only the last one.
- **The number of folds never changes when the forecast does.** Each stage has as many as the bake's recipe gives it.

So is each rule below that's in a list headed **Proved**. The proofs are about the plan and the saved bake. They assume that the code returns, and so say nothing of times so large that their sums overflow.

Everything else is only tested. In particular:

- It's only tested that the page shows the plan faithfully, and makes it from the saved bake, your hours and the clock. That covers all that it draws, its notices, questions, buttons and reminders, saving, two tabs at once, and learning the device's time zone.
- It's only tested that the plan is a good one. Slow lists of plans check that it has the least overrun with one or two chills, that it ranks best for a wanted time, and that a step which is due stays due. The start that's picked is compared with every other start.
- How well the curve forecasts is only tested, and only on made-up doughs.

[promises.stet](site/src/promises.stet) defines what's proved of a plan. Most of the claims are in [advice.stet](site/src/advice.stet), [proofs/advice.stet](site/src/proofs/advice.stet), [planner.stet](site/src/planner.stet), [bake.stet](site/src/bake.stet) and [kitchen.stet](site/src/kitchen.stet).

## The rules

They use four terms:

- A step's *overrun* is the fewest minutes that it would have to move, earlier or later, to be wholly outside your unavailable hours, counted up to a day at most. A recorded step has no overrun and no warning.
- A *counter minute* is as much rising as the dough does in a minute out of the fridge.
- *The switch* is "Propose chilling when it helps".
- A *wanted time* is one that you give under "Ready by".

### Hours, recipes and steps

**Proved:**

- The plan has every step once, in order. Nothing that's still to do is in the past, or begins before the step ahead of it is over. There's always a next step that you can record, until every stage is done.
- A stage ends when the forecast says that the dough is ready, or when its own steps are over, if that's later. The next one begins then, or now if that has passed.
- The day strips show as much of the bake as fits in a week, including today or the nearest day to it.

Unavailable hours repeat weekly, and belong to the day on which they begin. Equal start and end times mean 24 hours. Changes to your hours apply at once, but a bake keeps the recipe that it began with.

A fold or a trip to the fridge takes five minutes. Folds can't be skipped. They close up to 15 minutes apart if the dough races or has to be chilled, or to fit a wait that's too short for them. An overdue step is due now, and pushes back those that follow.

A recorded time is when the step began. If the page asks whether you mean it, that's when you answer. A step, a height or another hour goes by the real time, even if the device has just slept, or slept with a question open. "I did it earlier…" records a step up to a week back.

When the page asks whether you mean a step now, and any minute of it would be unavailable, the question adds, say, "It would run into Sleep." While a stage's first work is under way, and any minute that's left of it is unavailable, its line adds "That runs into Sleep."

From 48 hours up, the time left until a step is given in days and whole hours, rounded down, as in "In 5 days 21 h" or "In 3 days". That goes for the prompt, the tab's title and "It isn't due for another…". Other lengths of time stay in hours and minutes.

### The jar and the forecast

**Proved:**

- A rise takes the recipe's time until the jar is read. Then it's over no later than the first reading at the jar's mark, and otherwise after the last reading.
- A later reading never moves the jar's marks, which are its start and the height at which it's ready. Where the first reading puts them is only tested.
- A rest takes the recipe's time, and a proof from half of that to double. A proof takes no longer than the recipe's time if the last jar that was measured before it has fallen.
- A reading is never scheduled for a minute in which you're unavailable. That readings are asked for at all is only tested.
- A bake loses a reading only if you remove it, correct it in the same minute, or undo its stage.
- A reading from before the stage's last one is refused, so it can't take the place of the first.

That refusal comes if the clock has been put back, and the page says, "This device's clock is earlier than your last reading."

From the second reading on, the forecast follows your dough, and a proof stretches or shrinks as the last measured rise did. Chilled dough rises at a twelfth of its pace, and takes 45 minutes to go cold or to wake up. Those are rules of thumb, and weren't measured.

**A late first reading.** If it comes over half an hour after mixing, the start is guessed once, from that reading and the recipe's curve, and the page says so. The mark and the forecast go from that start. The guess can be wrong, since it takes the dough to have kept the recipe's pace until then. Slow dough gets too low a mark and fast dough too high a one, and later readings don't mend that.

If the guess puts the first reading itself at the mark, then however many follow, the page says "A late first reading can't show how far it has risen. Go by the dough's look.", and gives that advice only once. The jar's caption then gives the height with no percentage. The plan, the jar's drawing, the chart and the table of readings still go by the guess.

**A fall.** The jar has fallen while a stage's latest reading is 5 mm or more under its highest. In place of what it says of the mark, or of a late first reading's being at it, the prompt then names the earliest of the highest readings: "The jar has fallen from 68 mm at 3:15 PM today. Either a reading was a slip, or the dough has peaked and shouldn't wait." "Check the readings" opens their list, where a slip can be removed, and brings it into view. "The rise" doesn't call the dough fast, slow or on time.

The page can't tell a slip from a peak, so the forecast of the rise still goes by every reading. A slip at the mark ends the rise until you remove it. Dough that peaked under its mark is still forecast to reach it, so it's for you to shape it sooner.

### Proposed chills

**Proved:**

- With the switch off, no chill is proposed.
- The search for a new plan never comes up empty, so there's always one to show.
- A proposed chill lasts from an hour up to its stage's limit. By the forecast, it leaves the dough at most 45 counter minutes past ready. Once the dough is in, only the limit still applies.
- With no wanted time, chills are proposed only if they lessen the total overrun when the plan is made. That leaves out a plan whose step is overdue, which may have a chill that lessens nothing if that keeps the step due.
- What chilling saves is just what you'd see by turning the switch off, with the same start. That goes for the minutes saved, the steps that lose their warnings, and when the bread would otherwise be ready.

Dough is chilled at most once in a stage, after its folds. A proposed chill has a trip in unavailable hours only straight after another step, or when it's due now.

With no wanted time, the page first looks for a plan with no warnings at round times, and shows that if it finds one:

- The dough can go in straight after the stage's folds, hurried or not, or now if they're done. After that, it can go in at each free quarter hour until it's ready, or each free hour if that takes over six hours.
- It can come out at each free half hour. Dough that's already in can also come out now, if you're free, and needn't stay for an hour.

Before it settles for a warning, the page also tries the edges of each absence, which are the last five free minutes before it and the first five after it. If dough that's already in could come out at an edge with no warnings, that comes before a clear plan at round times that needs another chill.

When it finds no clear plan, it shows the one with the least total overrun, however many warnings that has, and the fridge notice says how much chilling saves. A tie goes to the plan with no proposed chills, then to fewer warnings, and then to the earlier bread, with penalties for each chill, for hurried folds and for over-ripening.

When a proposed chill is due, the fridge notice reads, say, "Chill the dough now, until 7:00 AM tomorrow." When the notice has several stays, each after the first names its stage, as in "After Shape, chill the dough from…".

### Dough that's in the fridge

**Proved:**

- It's never forgotten. Taking it out is always the next step.
- It's asked to come out when you're free for the whole five minutes, as long as such a time is left that begins within its limit, the last minute included. That comes before lessening the overrun, with the switch on or off. If no such time is left, it's due at the limit, or now if that has passed.
- "Leave it another hour" never makes it come out sooner. It comes out an hour after the time that was shown, or an hour from now if it was due, if you're free then and that's within the limit. Otherwise it waits for your first free time after that hour, or else your last one within the limit.
- The time that you chose stands, whatever the readings, the switch and "Ready by", if you're free then and it's within the limit. Once it has come, the step is due whenever you have five free minutes for it, up to the limit. If you change your hours, or miss your time and are then unavailable, it gives way just as a press does.
- A press saves only your choice, and "Back to the plan's time" only drops it. The plan is then as if you had never pressed. Any step or Undo drops your choice too.

Until you choose a time, the page picks among the free ones as it does for any chill. Once you have, the rest is planned as if you took the dough out then. You can press "Leave it another hour" again, and "Take it out now" at any time.

The fridge notice says beforehand if a press wouldn't move the time by just an hour. If no later time is left at all, the button is disabled, and the notice says why.

Until the step is due, the notice says how long to leave the dough in. Then it says "Take the dough out of the fridge now." Once the stay is past that stage's limit, it adds, say, "It has been in longer than the recipe's 16 hours." If the plan begins the next stage more than 45 counter minutes past ready, it adds, say, "By the forecast, it will be 1 h 10 min past ready at Shape." That doesn't change the plan.

### A wanted time

**Proved:**

- A time is accepted just when it's after now, and at most seven days of 24 hours off. Neither a step nor Undo changes it.
- Bread that's planned for after your time is always found to be late, and by the right number of minutes.
- A wanted time never adds to the total overrun, compared with the plan from the same start that has none.
- It never takes chilled dough more than 45 counter minutes past ready, nor any further if it would be past that anyway.

Those last two are checked on every plan that the search finds, and one that failed would give way to the plan with no wanted time. While you're unavailable, they may be measured against the plan from when you were last about.

The time is optional, and is for "Ready to eat". You can set it before or during a bake. It's saved, and goes when you abandon the bake or plan another. With a time, the plans that the page tries are ranked by:

1. Least total overrun.
2. Least lateness.
3. Fewest warnings.
4. Bread nearest to an hour before your time. Each proposed chill counts as three hours further off, each minute by which the folds are hurried as two minutes, and each minute that chilled dough is past ready as three.
5. Fewest chills, then the later start.

So a chill may be proposed just to hold the bread, and the fridge notice then says, say, "Otherwise the bread would be ready at 6:00 PM today." The ranking also chooses when dough that's already in comes out, whatever the switch. The page tries the edges of your absences before it settles for late bread, too.

One line, on every screen, reads, say, "Ready at 6:00 PM Saturday, 1 h before you want it.", or ends "just when you want it." or "2 h after you want it." The last looks like a warning, but isn't counted among the steps that land badly. Your time is marked on the day strips, and its day gets a strip if it had none.

**The start.** Before a bake, the page picks the start by the same ranking, from now and each half hour up to your time or through the next 24 hours, whichever is longer. It does that off the page's thread. It picks again when you change the time, your hours, the recipe or the switch, or press "Find a start that fits my hours", which is also offered when the bread would be late. Otherwise the start stays, and is due now once it has passed. The slider covers twelve hours either side of the pick, but not the past, and the start has a reminder. Clearing the time brings back the start that you had without it.

### When the plan changes

During a bake, a plan is made when you record a step or a reading, set a wanted time, or come back from an absence. It then *stands* until its next step is due. It goes by your present hours, switch, wanted time and any time that you chose for the dough to come out, as if you'd had them when it was made, and it's the same after a reload.

**Proved:**

- With no wanted time, the clock alone never changes a new plan before its next step is due or an absence ends.
- With or without one, the plan holds still while you're unavailable. The plan from when you were last *about*, which is your last free minute or any later step or reading, stands until its next step is due or you're free. So the clock alone never calls you any sooner.

A press of "Leave it another hour" doesn't count as your being about. Nor does a step or a reading that's in the future because the clock was put back, until the clock reaches it.

A step that has come due stays due, with one reminder, and the rest follow the clock. So a chill that you're late for is still offered, even once you're unavailable. The step is put off or dropped only if that lessens the overrun, if a rule about chills requires it, or to keep the bread from being late for a wanted time.

With a wanted time, the plan that you come back to is made in the last minute of your absence, so that it doesn't call you as you walk in just to come a little nearer. A step does come due early if waiting would add to the overrun or to over-ripening, compared with having no wanted time.

### Saving, and other tabs

**Proved:**

- Saving or deleting a recipe, or removing some hours, is refused if they've changed since you saw them, and loses no other recipe or hours.
- An edit to some hours never changes other hours. It's saved if the list is as you saw it, or if those hours are unchanged and no others are or were just like them. Otherwise nothing changes.

Each question, form and field changes only what it was about. If another tab has changed that bake, recipe or those hours meanwhile, it does nothing, and the page says so. That goes for "Leave it another hour" and "Back to the plan's time" too, in a tab that hasn't yet heard of a change to the bake or to your choice. A stage that you were writing stays in its form until you cancel. While you're typing a name under My hours, the list doesn't follow other tabs.

A saved bake is checked each time that it's read. One that breaks a rule, such as by chilling where it mustn't or by leaving a stage with the dough in the fridge, is set aside, and the page says so. The order of its times isn't checked.

## Its limits

**The plan**

- The search doesn't try every plan. Where several stages can be chilled, it carries only the most promising from one to the next, so it may warn where a cleverer search wouldn't need to. If more than two can, chills are tried from only the most promising starts.
- With or without a wanted time, a step that you were late for, and that was then put off or dropped, can come due again sooner than the plan said, if it once more costs no overrun.
- Round times go by UTC, so in Nepal the dough comes out at 5:15 PM and not 5:00.

**The fridge**

- A minute after your last free five minutes begin, chilled dough waits for its limit, even if that's in an absence.
- The five minutes in which you put the dough in don't count as a free time to take it out.
- The last stage has no "Chill it now", since there are no step buttons once the last step is recorded.
- The switch is on again for each new bake.

**Readings and clocks**

- A reading is removed with no question, and can't be entered again.
- A fall of under 5 mm isn't noticed.
- When the clocks go back and an hour repeats, a step can't be backdated into the second one.
- If the device changes its time zone, the times and the warnings follow together, within a minute. That was only tried by hand, in Chromium.

**Reminders and saving**

- Reminders only come while the page is open, and a phone may put it to sleep.
- After a reload, the chime may be silent until you click in the page.
- Without a wanted time, the start that you chose has no reminder. Reminders then begin after the first step.
- A browser that's killed can lose the last minute of what was saved.

**Speed**

- Picking a start takes a few tenths of a second at most for the usual recipes. It took 8 seconds for one recipe, with two long chills and a time a week off.
- "Leave it another hour" works out the plan before the press as well as after it. For the largest recipe, that holds the page up for three or four seconds.

## Stet's parts

The page uses Stet's look, icons, tabs, dialogs and toasts, extra/sortable for the stages, and extra/data_table for the readings. It leaves out widgets/relative_time, which follows the real clock and not a practice bake's, and would round "in 1 h 50 min" down to an hour. The schedule is a timeline and not a table, and the chart is drawn by hand, since there's no part for one.
