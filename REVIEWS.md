# Reviews

## 8 January 2027, of 2276cae

I drove the built page in Chromium with real clicks and keys. I tried imports of both kinds, odd names and prices, dates typed key by key, double clicks, two tabs, full storage, a copy that was cut short, replacing work and getting it back, a wipe over a weekend, the printed purchases, and fleets of 300 and 600. At 600, an edit took 5 to 8 seconds and the budget chart 34.

I also ran 3,200 random histories of 60 steps, with edits that histories.tests doesn't make, such as renamed technicians, new laptops and changed specs. They had no panic and broke none of the nine rules. They didn't check appointments after those edits, or once a technician had been renamed.

Below, **the office** is `march_office` in [fixtures.tests](site/src/rules/fixtures.tests): Eve has E1, Ana A1 and Sal S1, and there's money for one Big. **The cupboard** is TICKET.md's.

### Bugs, worst first

**1. Marking a laptop by an import that replaces everyone changes who gets which laptop.**

- **Input:** In the example, set the budget to 20000, and then back to 39000. Download the inventory, change LT-175's Wiped to yes, and import it with **Replace the people and laptops that are here** ticked, as it is at first.
- **Right answer:** Everyone gets the laptop that they did. README.md says "Changing only marks starts no new search, so everyone gets the laptop that they did", and "Ties favor the previous plan".
- **What it did:** Ten people get a different laptop, under the same headline and cost. Farah Said, Hugo Blanc, Idris Bello and Nina Petrov lose their new Swift 14s to Anika Shah, Grace Okafor, Liam Doyle and Marek Novak. So a purchase list or sheet that was printed before is now wrong. Importing the file unchanged moves ten people too. Nobody moves if Replace is unticked, or after **Mark as bought**.

**2. An import drops Faulty from a row that has no tag, without a word, and the faulty laptop is passed on.**

- **Input:** In the office, where Eve's role is R32, import this with Replace unticked:

      Person,Role,Faulty
      Eve,R32,yes

- **Right answer:** It's refused with its line number, since README.md says that an import is refused if it has "only part of a laptop". The same sheet with Memory in place of Faulty gets "Line 2: Tag is missing." Even if this counts as "a row with no laptop", the cell shouldn't vanish when an unknown column would get a warning.
- **What it did:** It says "The fleet has 3 people and 3 laptops", and nothing else. E1 isn't faulty, and the sheets still say "Give Ana E1". Such a row is also accepted with "maybe" under Wiped.

**3. Typing a new first day can erase the date that the rest is planned from.**

- **Input:** In the office, with nothing ticked and a first day of 22 February 2027, plan the rest from 8 March. Then click the month in **First day**, and type 0301, for 1 March (in US English).
- **Right answer:** The rest is still planned from 8 March. README.md says that the date is forgotten "if the first day catches up with it", and 1 March hasn't.
- **What it did:** The date is forgotten with no message, and the first job is on 1 March.

### For the owner to decide

I saw each of these. They look deliberate, but could hurt someone.

- **Someone whose handover is done can't be helped again.** In the cupboard, mark K1, tick Ana's handover, and then mark K1 as faulty. Ana still counts as helped, isn't listed as waiting, and Chains has no warning. It's the same in the office if her role's needs are raised past the laptop that she got, even with $8,000 to spare.
- **A laptop that's in use still shows as wiped stock.** After that handover, the inventory's download has K1 with no Person and "yes" under Wiped. After **Clear progress**, adding an urgent person gave them K1 at 09:00 with no wipe, though Ana's files would be on it. Starting the next rollout from that download has the same risk.
- **A new laptop can be handed over without being set up.** In the office, tick Eve's set-up and exclude her, and then tick Ana's set-up and handover, which use that laptop. Include Eve, and raise the budget to $4,000. A second Big is still to buy, but no job sets it up, and Eve's handover can be ticked at once.
- **An import takes a namesake for the same person.** In the office with no budget, add a row for another Eve, with another role and tag. The first Eve's E1 goes into stock, and is wiped at 09:00 for Ana. No message says that anyone was overwritten.
- **What's bought can be relabelled.** Changing the currency turns $2,000 spent into £2,000 spent, and changing a bought model's memory changes the laptops that were bought too.
- **Ages stop at the first day's year.** With a first day of 30 December 2027 and a retirement age of 6, a laptop from 2022 is handed out in February 2028.
