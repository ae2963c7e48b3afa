# Sourdough Day Guide

A web page that fits a sourdough bake round your sleep and your work. It forecasts the rise from the height of some dough in a jar, moves the shaping and baking to match, and says when to use the fridge if they would land badly. It has no server, and saves everything in your browser. It's written in Stet, whose pages are experimental.

1. Under **My hours**, say when you're unavailable. Under **Recipe**, pick a recipe or write your own stages.
2. Under **My bake**, say when you want the bread or slide to a start that suits you, and press each step's button as you begin it.
3. Log the jar's height when you're asked. From the second reading on, the plan follows your dough.

**Try a practice bake** plays a whole day through in a minute, with a pretend clock and dough.

    stet run --watch    # serves the page
    stet test           # runs the tests, some of which need Chromium
    stet prove          # proves the claims
    stet release        # writes the site to site/dist

## The rules that it keeps

These are proved for any recipe, hours, readings and wanted time. The proofs are about the plan and the saved bake. **That the page shows the plan faithfully is only tested,** which covers its notices, questions, buttons and reminders, and learning the device's time zone.

A step's *overrun* is how far it would have to move to be clear of your unavailable hours. A *counter minute* is as much rising as the dough does in a minute out of the fridge. *The switch* is "Propose chilling when it helps", and a *wanted time* is one that you give under "Ready by".

**The plan**

- **No step lands in unavailable hours without a warning.** A step that you haven't begun has a warning exactly when some minute of it is unavailable. A jar reading is never scheduled for such a minute.
- **The plan has every step once, in order, and you can follow it.** Nothing that's still to do is in the past, or begins before the step ahead of it is over. There's always a next step that you can record, until every stage is done.
- **A stage ends when the forecast says that the dough is ready,** or when its own steps are over, if that's later. The next one begins then, or now if that has passed.
- **With no wanted time, the clock alone never changes a new plan** before its next step is due or an absence ends. During a bake, a new plan is made at each step or reading, and as each absence ends.
- **During a bake, the plan holds still while you're unavailable.** The plan from your last free minute, or from any later step or reading, stands until its next step is due or you're free. So the clock alone never calls you any sooner.
- **Finished steps keep their recorded times.** Recording another step or a reading doesn't change them, and Undo takes back only the last one.
- **The number of folds never changes when the forecast does.** Each stage has as many as the bake's recipe gives it.

**The forecast**

- **A rise takes the recipe's time until the jar is read.** Then it's over no later than the first reading at the jar's mark, and otherwise after the last reading.
- **A later reading never moves the jar's marks,** which are its start and the height at which it's ready. Where the first reading puts them is only tested.
- A rest takes the recipe's time, and a proof from half of that to double.
- **A proof takes no longer than the recipe's time if the last jar that was measured before it has fallen.**

**Proposed chills**

- **Chilling is proposed only in stages that the recipe allows,** and never with the switch off. It can't be recorded in any other stage, either.
- **A proposed chill lasts from an hour up to its stage's limit.** By the forecast, it leaves the dough at most 45 counter minutes past ready. Once the dough is in, only the limit still applies.
- **With no wanted time, chills are proposed only if they lessen the total overrun when the plan is made.** That leaves out a plan whose step is overdue, since keeping that step due comes first.
- **What chilling saves is just what you'd see by turning the switch off,** with the same start. That goes for the minutes saved, the steps that lose their warnings, and when the bread would otherwise be ready.

**Dough that's in the fridge**

- **It's never forgotten.** Taking it out is always the next step.
- **It's asked to come out when you're free, and within its limit.** If no free five minutes are left by then, it's due at the limit, or now if that has passed.
- **"Leave it another hour" never makes it come out sooner.** It comes out an hour later if you're free then, within the limit. Otherwise it waits for your first free time after that hour, or else your last one within the limit.
- **The time that you chose stands, whatever the readings, the switch and "Ready by",** if you're free then and it's within the limit. Once it has come, the step is due whenever you have five free minutes for it, up to the limit. Any step or Undo drops your choice.
- **A press saves only your choice, and "Back to the plan's time" only drops it.** The plan is then as if you had never pressed.

**A wanted time**

- **Bread that's planned for after your time is always found to be late,** and by the right number of minutes.
- **A wanted time never adds to the total overrun,** compared with the plan from the same start that has none.
- **It never takes chilled dough more than 45 counter minutes past ready,** nor any further if it would be past that anyway.

Those last two are checked on every plan that the search finds, and one that failed would give way to the plan with no wanted time. While you're unavailable, the plan with no wanted time may be the one from your last free minute, step or reading.

**Smaller things**

- A bake loses a reading only if you remove it, correct it in the same minute, or undo its stage.
- A reading from before the stage's last one is refused, so it can't take the place of the first.
- Saving or deleting a recipe, or removing some hours, is refused if they've changed since you saw them, and loses no other recipe or hours.
- **An edit to some hours never changes other hours.** It's saved if the list is as you saw it, or if those hours are unchanged and no others are or were just like them. Otherwise nothing changes.
- A wanted time is accepted just when it's in the next seven days, and neither a step nor Undo changes it.
- The day strips show as much of the bake as fits in a week, including today or the nearest day to it.

The rules are defined in [promises.stet](site/src/promises.stet). Most are claimed in [advice.stet](site/src/advice.stet), [bake.stet](site/src/bake.stet) and [kitchen.stet](site/src/kitchen.stet).

These are only tested:

- that a proposed chill has a trip in unavailable hours only straight after another step, or when it's due now
- that a chill is found when one would help, and that the search finds the least overrun, which is compared with a slow list of plans for one or two chills
- that the plan for a wanted time ranks best, which is compared with a slow list of plans, and that the start does, which is compared with every other start
- that with no wanted time, a step that's due stays due, which is compared with a slow list of plans
- that the plan for a wanted time doesn't fidget, and when the start is picked again
- what the page says of a late first reading, of a jar that has fallen, and of a clock that was put back
- that readings are asked for at all, and which absence a warning names
- the gaps between folds, the starts that are offered, and that readings are kept in order
- how well the curve forecasts, and that only on made-up doughs; where the jar's marks go; and how far a proof stretches
- that the rest of the plan from a time that you chose is the one that you'd get by taking the dough out then
- that a step, a height or another hour goes by the real time, even if the device has just slept, or slept with a question open
- that editing a recipe leaves a bake that's under way alone
- that each question, the form for a stage, and each field and day under My hours changes only what it was about, whatever another tab has done
- that the page plans from the saved bake, your hours and the clock
- all that the page draws, its controls, saving, two tabs at once, and reminders

A saved bake is checked each time that it's read. One that breaks a rule, such as by chilling where it mustn't or by leaving a stage with the dough in the fridge, is set aside, and the page says so. The order of its times isn't checked.

The proofs assume that the code returns, and so say nothing of times so large that their sums overflow. It's proved that the search itself never comes up empty.

## How it chooses the chills

This is how it goes with no wanted time, and the next section says what one changes. The page first looks for a plan with no warnings at round times, and shows that if it finds one.

- **In:** straight after the stage's folds, hurried or not, or now if they're done. After that, each free quarter hour until the dough is ready, or each free hour if that takes over six hours.
- **Out:** each free half hour, from an hour later up to the recipe's limit. Dough that's already in the fridge can come out sooner, or now if you're free.

Before it settles for a warning, it also tries going in or out in the last five free minutes before each absence, and in the first five after it, whether or not those are round times. It still doesn't try every plan. Where several stages can be chilled, it carries only the most promising from one to the next, so it may warn where a cleverer search wouldn't need to.

A step's **overrun** is the fewest minutes that it would have to move, earlier or later, to be wholly outside your unavailable hours, counted up to a day at most. Finished steps have none. When the page finds no clear plan, it shows the one with the least total overrun of those that it tries, however many warnings that has. So a chill is proposed when it lessens the total, and if warnings remain, the fridge notice says by how much. A tie goes to the plan with no proposed chills, then to fewer warnings, and then to the earlier bread, with penalties for each chill, for hurried folds and for over-ripening.

**During a bake, the plan stands.** It's made when you record a step or a reading, or come back from an absence, and stands until its next step is due. That step then stays due, with one reminder, and the rest follow the clock. It's put off or dropped only if that lessens the overrun, or if a rule about chills requires it. So once a step is overdue, the plan may have a chill that lessens nothing, if that's what keeps the step due. The plan goes by your present hours and fridge switch, as if you'd had them when it was made, and is the same after a reload.

When a proposed chill is due, the fridge notice reads, say, "Chill the dough now, until 7:00 AM tomorrow." When the notice has several stays, each after the first names its stage, as in "After Shape, chill the dough from…".

## When you want the bread

**Ready by**, under My bake, takes an optional time for "Ready to eat", before or during a bake. It has to be after now, and at most seven days of 24 hours off. It's saved, survives Undo, and goes when you abandon the bake or plan another.

With a time, the plans that the page tries are ranked by:

1. Least total overrun.
2. Least lateness.
3. Fewest warnings.
4. Bread nearest to an hour before your time. Each proposed chill counts as three hours further off, each minute by which the folds are hurried as two minutes, and each minute that chilled dough is past ready as three.
5. Fewest chills, then the later start.

So a chill may be proposed just to hold the bread, and the fridge notice then says, say, "Otherwise the bread would be ready at 6:00 PM today." The ranking also chooses when dough that's already in comes out, whatever the switch, unless you have chosen. The page tries the edges of your absences before it settles for late bread, as it does before it settles for a warning.

One line, on every screen, reads, say, "Ready at 6:00 PM Saturday, 1 h before you want it.", or ends "just when you want it." or "2 h after you want it." The last looks like a warning, but isn't counted among the steps that land badly. Your time is marked on the day strips, and its day gets a strip if it had none.

**This plan doesn't fidget either.** It's made when you set the time, record a step or a reading, or come back from an absence, and stands until its next step is due. That step then stays due, and those after it follow the clock. It's put off or dropped only if that lessens the overrun, keeps the bread from being late, or keeps to a limit on chilling. Keeping overrun and over-ripening down comes first, so a step does come due early if waiting would add to either, compared with having no wanted time.

**The start.** Before a bake, the page picks the start by the same ranking, from now and each half hour up to your time or through the next 24 hours, whichever is longer. It picks again when you change the time, your hours, the recipe or the switch, or press "Find a start that fits my hours", which is also offered when the bread would be late. Otherwise the start stays, and is due now once it has passed. The slider covers twelve hours either side of the pick, but not the past, and the start has a reminder. Clearing the time brings back the start that you had without it. Picking runs off the page's thread.

## While you're unavailable

Once a bake has begun, the page shows the plan for the moment when you were last about. That's the later of your last free minute, and your last recorded step or reading. It goes by your present hours, fridge switch, wanted time and any time that you chose for the dough to come out, and is the same after a reload. It stands until its next step is due or you're free again. From then on the plan follows the clock, so a chill that you're late for is still offered.

If the clock has been put back, a step or a reading that's now in the future doesn't count as your being about until the clock reaches it.

## A step that runs into your hours

When the page asks whether you mean a step now, and any minute of it would be unavailable, the question adds, say, "It would run into Sleep." While a stage's first work is under way, and any minute that's left of it is unavailable, its line adds "That runs into Sleep." A recorded step has no overrun, and isn't in the list of warnings.

## Dough that's in the fridge

It's asked to come out only when you're free for the whole five minutes, as long as such a time is left that begins within the stage's limit, its last minute included. That comes before lessening the overrun, in any absence, and whether or not "Propose chilling when it helps" is on. Among the free times, the page chooses as above, unless you have chosen. When none is left, the step is due at the limit, with its warning, or now if the limit has passed. You can press "Take it out now" at any time.

Until the step is due, the fridge notice says how long to leave the dough in. Then it says "Take the dough out of the fridge now." Once the stay is past that stage's limit, it adds, say, "It has been in longer than the recipe's 16 hours."

If the plan begins the next stage more than 45 counter minutes past ready, the notice adds, say, "By the forecast, it will be 1 h 10 min past ready at Shape." That doesn't change the plan.

## Leaving it another hour

While the dough is in the fridge, **Leave it another hour** puts off "Out of the fridge" by an hour from the time shown, or from now if that's due. You can press it again, with the switch on or off. The rest is planned from your time as usual, and readings and "Ready by" don't move it. When it comes, the step is due, and you can still take the dough out sooner.

**Back to the plan's time** drops your choice. The choice is saved, and is forgotten once the dough is out or that chill is undone.

The rules above for dough that's in the fridge outrank the button, so it never asks for the dough in your unavailable hours or past the stage's limit:

- If you'd be unavailable an hour later, the dough waits for your first free five minutes after that.
- If there are none by the limit, it waits for the last that there are, which is less than an hour later.
- The notice says so before you press. If no later time is left at all, the button is disabled, and the notice says why.
- Your time gives way in the same manner if you change your hours, or miss it and are then unavailable.

If another tab has changed the bake or your time and this one hasn't heard yet, either button does nothing, and the page says so. A press doesn't count as your being about.

## Countdowns

From 48 hours up, the time left until a step is given in days and whole hours, rounded down, as in "In 5 days 21 h" or "In 3 days". That goes for the prompt, the tab's title and "It isn't due for another…". Other lengths of time stay in hours and minutes.

## Jar readings

If a stage's first reading comes over half an hour after mixing, the start is guessed once, from that reading and the recipe's curve, and the page says so. The mark and the forecast go from that start. **The guess can be wrong,** since it takes the dough to have kept the recipe's pace until then. Slow dough gets too low a mark and fast dough too high a one, and later readings don't mend that.

If the guess puts the first reading itself at the mark, then however many follow, the page says "A late first reading can't show how far it has risen. Go by the dough's look.", and gives that advice only once. The jar's caption then gives the height with no percentage. The plan, the jar's drawing, the chart and the table of readings still go by the guess.

The jar has **fallen** while a stage's latest reading is 5 mm or more under its highest. Then:

- In place of what it says of the mark, or of a late first reading's being at it, the prompt names the earliest of the highest readings: "The jar has fallen from 68 mm at 3:15 PM today. Either a reading was a slip, or the dough has peaked and shouldn't wait."
- **Check the readings** opens the list of readings, where a slip can be removed, and brings it into view.
- "The rise" doesn't call the dough fast, slow or on time.
- A proof that follows that rise takes no longer than the recipe's time.

The page can't tell a slip from a peak, so the forecast of the rise still goes by every reading. A slip at the mark ends the rise until you remove it, and dough that peaked under its mark is still forecast to reach it, so it's for you to shape it sooner. A fall of under 5 mm isn't noticed.

If the clock has been put back to before the stage's last reading, a new one is refused, with "This device's clock is earlier than your last reading."

## Its limits

- Without a wanted time, the start that you chose has no reminder. Reminders then begin after the first step.
- With or without a wanted time, a step that you were late for, and that was then put off or dropped, can come due again sooner than the plan said, if it once more costs no overrun.
- If more than two stages can be chilled, chills are tried from only the most promising starts.
- "Leave it another hour" works out the plan before the press as well as after it. For the largest recipe, that holds the page up for three or four seconds.
- The last stage has no "Chill it now", since there are no step buttons once the last step is recorded.
- Round times go by UTC, so in Nepal the dough comes out at 5:15 PM and not 5:00.
- The five minutes in which you put the dough in don't count as a free time to take it out.
- A minute after your last free five minutes begin, chilled dough waits for its limit, even if that's in an absence.
- A reading is removed with no question, and can't be entered again.
- After a reload, the chime may be silent until you click in the page.
- The fridge switch is on again for each new bake.
- When the clocks go back, a step can't be backdated into the second of the repeated hour.
- Picking a start takes a few tenths of a second at most for the usual recipes, but it took 8 seconds for one recipe with two long chills and a time a week off.

## What the spec left open

- If dough that's in the fridge could come out at the edge of an absence with no warnings, that comes before a clear plan at round times that needs another chill, since the chill would lessen nothing.
- A bake keeps the recipe that it began with. Changes to your hours apply at once.
- Unavailable hours repeat weekly, and belong to the day on which they begin. Equal start and end times mean 24 hours.
- A recorded time is when the step began. If the page asks whether you mean it, that's when you answer. An overdue step is due now, and pushes back those that follow.
- A fold or a trip to the fridge takes five minutes. Folds can't be skipped. They close up to 15 minutes apart if the dough races or has to be chilled, or to fit a wait that's too short for them.
- Dough is chilled at most once in a stage, after its folds. A proposed chill takes the dough no more than 45 counter minutes past ready.
- Chilled dough rises at a twelfth of its pace, and takes 45 minutes to go cold or to wake up. Those are rules of thumb, and weren't measured.
- A proof stretches or shrinks as the last measured rise did, by up to a factor of two. It doesn't stretch if that jar has fallen.
- If another tab changes a bake, a recipe or some hours while a question or a form about them is open, the answer does nothing, and the page says so. A stage that you were writing stays in its form until you cancel. An edit to hours that another tab has changed or removed does nothing either, and the page says so. While you're typing a name there, the list doesn't follow other tabs.
- If the device changes its time zone, the times and the warnings follow together, within a minute. That was only tried by hand, in Chromium.
- A browser that's killed can lose the last minute of what was saved.
- Reminders only come while the page is open, and a phone may put it to sleep.

## Stet's parts

The page uses Stet's look, icons, tabs, dialogs and toasts, extra/sortable for the stages, and extra/data_table for the readings. It leaves out widgets/relative_time, which follows the real clock and not a practice bake's, and would round "in 1 h 50 min" down to an hour. The schedule is a timeline and not a table, and the chart is drawn by hand, since there's no part for one.
