# Reviews

Bugs 1 to 6 below have since been mended, and so has the new laptop that could be handed over without being set up. The other points for the owner stay, and are under Limits in README.md.

## 8 January 2027, of 2276cae

I drove the built page in Chromium with real clicks and keys. I tried imports of both kinds, odd names and prices, dates typed key by key, double clicks, two tabs, full storage, a copy that was cut short, replacing work and getting it back, a wipe over a weekend, the printed purchases, and fleets of 300 and 600. At 600, an edit took 5 to 8 seconds and the budget chart 34.

I also ran 3,200 random histories of 60 steps, with edits that histories.tests doesn't make, such as renamed technicians, new laptops and changed specs. They had no panic and broke none of the nine rules. They didn't check appointments after those edits, or once a technician had been renamed.

Below, **the office** is `march_office` in [fixtures.tests](site/src/rules/fixtures.tests): Eve has E1, Ana A1 and Sal S1, and there's money for one Big. **The cupboard** is TICKET.md's.

### Bugs, worst first

**1. Marking a laptop by an import that replaces everyone changes who gets which laptop.**

- **Input:** In the example, set the budget to 20000, and then back to 39000. Download the inventory, change LT-175's Wiped to yes, and import it with **Replace the people and laptops that are here** ticked, as it is at first.
- **Right answer:** Everyone gets the laptop that they did. README.md says "Changing only marks starts no new search, so everyone gets the laptop that they did", and "Ties favor the previous plan".
- **What it did:** Ten people get a different laptop, under the same headline and cost. Farah Said, Hugo Blanc, Idris Bello and Nina Petrov lose their new Swift 14s to Anika Shah, Grace Okafor, Liam Doyle and Marek Novak. So a purchase list or sheet that was printed before is now wrong. Importing the file unchanged moves ten people too. Nobody moves if Replace is unticked, or after **Mark as bought**.

**2. An import drops Faulty from a row that has no tag, without a word, and the faulty laptop is passed on.**

- **Input:** In the office, where Eve's role is R32, import this with Replace unticked:

      Person,Role,Faulty
      Eve,R32,yes

- **Right answer:** It's refused with its line number, since README.md says that an import is refused if it has "only part of a laptop". The same sheet with Memory in place of Faulty gets "Line 2: Tag is missing." Even if this counts as "a row with no laptop", the cell shouldn't vanish when an unknown column would get a warning.
- **What it did:** It says "The fleet has 3 people and 3 laptops", and nothing else. E1 isn't faulty, and the sheets still say "Give Ana E1". Such a row is also accepted with "maybe" under Wiped.

**3. Typing a new first day can erase the date that the rest is planned from.**

- **Input:** In the office, with nothing ticked and a first day of 22 February 2027, plan the rest from 8 March. Then click the month in **First day**, and type 0301, for 1 March (in US English).
- **Right answer:** The rest is still planned from 8 March. README.md says that the date is forgotten "if the first day catches up with it", and 1 March hasn't.
- **What it did:** The date is forgotten with no message, and the first job is on 1 March.

### For the owner to decide

I saw each of these. They look deliberate, but could hurt someone.

- **Someone whose handover is done can't be helped again.** In the cupboard, mark K1, tick Ana's handover, and then mark K1 as faulty. Ana still counts as helped, isn't listed as waiting, and Chains has no warning. It's the same in the office if her role's needs are raised past the laptop that she got, even with $8,000 to spare.
- **A laptop that's in use still shows as wiped stock.** After that handover, the inventory's download has K1 with no Person and "yes" under Wiped. After **Clear progress**, adding an urgent person gave them K1 at 09:00 with no wipe, though Ana's files would be on it. Starting the next rollout from that download has the same risk.
- **A new laptop can be handed over without being set up.** In the office, tick Eve's set-up and exclude her, and then tick Ana's set-up and handover, which use that laptop. Include Eve, and raise the budget to $4,000. A second Big is still to buy, but no job sets it up, and Eve's handover can be ticked at once.
- **An import takes a namesake for the same person.** In the office with no budget, add a row for another Eve, with another role and tag. The first Eve's E1 goes into stock, and is wiped at 09:00 for Ana. No message says that anyone was overwritten.
- **What's bought can be relabelled.** Changing the currency turns $2,000 spent into £2,000 spent, and changing a bought model's memory changes the laptops that were bought too.
- **Ages stop at the first day's year.** With a first day of 30 December 2027 and a retirement age of 6, a laptop from 2022 is handed out in February 2028.

## 8 January 2027, a second review, of 3c82a2e

The code is as it was for the review above, so its three bugs still stand. I looked where it didn't, and saw everything below on the built page in Chromium.

I tried six pairs of language and time zone, dates that are refused, two-digit years, pasted sheets with blank headings, quotes and ditto marks, Ctrl+Z inside a form, one form open in two tabs, opening a copy twice, printed work sheets and a phone's width. I also tried fleets of 150 to 600 with every chain pinned, everyone promised or every job done. At 600, each of those opened in under 4 seconds, and a tick took about half a second.

In tests that I didn't commit, these all held:

- Appointments and the nine rules, in 1,000 histories of 50 steps that also add laptops and models, and change specs, people's roles and the retirement age. That needed one change to rehearsal.tests, which gives a laptop from a future year an age of -1, and so disagrees with the page when the retirement age is 0.
- Renaming a technician changed nobody's laptop, nor any job's time once one was ticked, after 700 histories and in the example at 50 budgets.
- After 150 histories, choosing any bar of the budget chart helped as many people as the bar said. Where more money helped fewer, it kept one more promise.

### Bugs, worst first

**4. A date that's refused still moves the rest of the rollout, to a date that nobody chose.**

- **Input:** In the office, tick Eve's set-up. Click the month in **Plan the rest from**, type 12152026, for 15 December 2026 (in US English), and click elsewhere.
- **Right answer:** Nothing changes. That's before the first day, and README.md says "A date before the first day is refused".
- **What it did:** It says "The rest can't be planned from before the first day", but it saves 15 December **2027**, and moves all six undone jobs from March to 15 and 16 December. Typing 9 March 2027 afterward leaves them in December. Undo, pressed straight after the refusal, goes to 1 December and then 8 December, and only the third press brings the appointments back.

**5. An import drops the cells under a blank heading, without a word.**

- **Input:** In the office, import this with Replace unticked. Its first line ends in a comma, as a spreadsheet writes it when a column has notes and no heading. Pasting with tabs does the same.

      Person,Role,Tag,Model,Year,System,Processor,Memory,Storage,
      Eve,R32,E1,Old 16,2027,Windows,Standard,16,256,faulty

- **Right answer:** A refusal or a warning. README.md says that an import is refused if it "has a cell past the last heading", and that "Columns that it doesn't know are left out, and named". Without that comma it's refused, and with Notes as the heading there's a warning.
- **What it did:** It says only "The fleet has 3 people and 3 laptops", and the sheets still say "Give Ana E1". The comma also defeats the check for a name that's cut short: under `Person,Role,` the row `Smith, Jo,R8` adds Smith, with a new role named Jo.

**6. Pinning a chain makes the figure for doing without hand-me-downs too low.**

- **Input:** In the office, set the budget to 6000, and press **Pin** on the chain.
- **Right answer:** The same budget would help all 3 without hand-me-downs, since it buys three Bigs and a Big suits everyone. So the page should claim no gain, as it doesn't before Pin, which changes neither the plan nor the money.
- **What it did:** It says "Without passing old laptops along, the same budget would help 1", and so does the budget chart. In the example, pinning every chain takes the figure from 34 to 22. With a budget of 90000 it then says 28, and after **Clear all**, 59. So someone who pins a plan before showing it overstates what the chains gain.

### For the owner to decide

- **Ditto marks in a pasted sheet can lose a person.** Paste rows for Kit, Lou, Max and Ned, with a Team column in which Lou and Max each have just `"`. Max isn't imported, and no message names him, since the two marks read as one quoted cell. With the marks under Model, one person also got the next row's memory.
- **New work is booked on days that are over.** In the office with $4,000, tick all seven jobs, which end on Tuesday, and then add an urgent person who needs a Big. Their jobs go on Monday at 10:30 and 11:15, so someone who prints only the coming days misses them. Nothing prompts for a date to plan the rest from.
- **A wipe that starts late can lose its wiping time.** A tick records the booked time, and can't take another. In the office, tick up to E1's wipe, and plan the rest from Wednesday. Ana gets E1 at 09:00, even if that wipe really began on Wednesday morning. Choosing the date before ticking avoids it, but the page doesn't say so.
- **An import that replaces everyone clears Faulty and Urgent if the sheet lacks those columns.** In the office, mark E1 as faulty, and replace everyone from a sheet with just the nine required columns. E1 then goes to Ana. Neither the question nor the message mentions this.
- **A blank Person takes a laptop from whoever has it, even if they're excluded.** In the office, exclude Eve, and add a row for E1 with no Person. It's wiped at 09:00 for Ana, and Eve has nothing. A row that has a Role but no Person counts as stock too, though it's more likely a missing name. No message says that a laptop changed hands.
- **The plan will spend up to $100 more to leave someone undisturbed,** which README.md's order of priorities doesn't mention. It bought Ned a $2,000 laptop, when a $1,901 one for Fay would have freed hers for him. At $1,899 it did that, and Fay, whose light laptop was fine, got a heavy one.
