# Reviews

## 2027-01-09, at 53dbf7e
One bug, in the wording of explanations. I found no wrong status, total or release. Amounts are in
cents, and each case begins with a new appeal that has the funds Library and Roof.

### Bug: a void makes the true explanations of unrelated pledges false
1. Staff record 10,000 to Library.
2. Ann pledges 5,000 to Library if it reaches 10,000.
3. Bo pledges 100 to Roof if Library reaches 15,000.
4. Cy pledges 700 to Library if it reaches 10,000. Each of the three has fallen due as it was entered.
5. Staff record 1 to Roof, and void that with no replacement. No condition watches Roof.

| In `/due` | Before the void | After it |
|-|-|-|
| Cy's | "…without it that fund has 150.00." | "…without it that fund has 100.00." |
| Bo's | "…has 150.00." | "…has 157.00. It was set off by Ann's pledge 1 and Cy's pledge 3." |

**The right answer:** Cy's says 150.00. Without his pledge, Library had that when it fell due, and
still has it by `/funds`. It has never had 100.00 since he pledged. Bo's doesn't say that Cy's pledge
set it off, since it was due before Cy's was made, as `due_at` shows, and has never needed it. Rule 9
of NOTES.md says that an explanation's figures and names are true. NOTES.md lets an unrelated one
"move on to today's figures", but 100.00 isn't today's figure. Nobody owes a wrong amount.

### For the owner to decide
I saw each of these. Most are deliberate, but each could hurt someone.
- **A mistyped or false pledge can't be put right once it's due.** Bo pledged 100,000,000,000 to
  Library on a condition that was already met. That released Ann's 500,000, which waited for Library
  to reach 1,000,000. Bo can't withdraw it (409), nor can staff (403). Only voiding the true gift
  that met his condition would suspend it.
- **A void hides money that has been paid** (NOTES.md's first question). Ann's 5,000 was paid and then
  suspended. It left `paid_cents` and `/due?status=paid`, `/pledges` showed no sign of the payment,
  and Bo's pledge on "Ann gives" waited.
- **Two steps can't be undone while a paid pledge is suspended** (beside the second question). If
  staff take the mark off the wrong line, they can't put it back (409 `not_due`), and the pledge is
  restored as `due`, to be billed again. And its donor can give a new agreement (200), but can't take
  that back (409 `already_due`).
- **A cheque can still count twice.** A gift from Ann for her paid pledge's fund and amount was taken
  without warning, and released Bo's pledge. Staff have to notice that, and void it.
- **Input that a route doesn't take can be ignored without warning.** `PUT …/payment` with
  `{"cents": 100}` marked a pledge of 5,000 as paid in full. `/due?donor_id=…`, which `/pledges` takes,
  listed other donors' entries, and the misspelt `/due?staus=due` listed a paid one.
- **An agreement covers circles that its donor never saw.** Ann agreed while hers was the only pledge.
  Bo then pledged the whole goal if Ann gives, and agreed, and both fell due.
- **A donor can learn another's gift.** With two pledges of one cent, Bo saw when Ann first gave, and
  Library's total just after it, which gives the amount.

### What I tried, and found right
- 300 random stories (17,500 writes) of gifts, pledges, agreements, withdrawals, voids and payments,
  against a separate model. After each write I compared the paged lists, totals, circles and smallest
  gifts, and checked that no explanation counted more than stood.
- Odd text, amounts at and past the limits, unknown and repeated JSON fields, odd ids, reused
  idempotency keys, strangers, and donors on staff's routes.
- 2,000 pledges, 1,000 funds and 200 trustees, with names of 100 characters. I marked every pledge
  while paging through `/due?status=due`, and then voided and restored them. None of the timed
  requests took over 0.4 s.
- Marks racing voids and gifts, 600 gifts from 60 callers at once, and staff ending each other's tokens.
- Killing the server during marks and gifts, and sending them all again after a restart. Nothing was
  lost or counted twice.

## 2027-01-09, second review, at c2aaee6
I looked where the first review didn't, and found one more bug, in privacy. I found no wrong status,
total or release. The first review's bug is still open. Amounts are in cents, and each case begins
with a new appeal that has the funds Library and Roof.

### Bug: a void shows another donor whose gift it was, and how much
1. Staff record 10,000 to Library.
2. Ann pledges 5,000 to Library if it reaches 10,000. Bo pledges 100 to Roof if Ann gives. Both fall
   due as they're entered.
3. Staff record 777,700 to Roof from Ann, and 123,400 to Roof from nobody.
4. Staff record 1 to Library, and void it.
5. Staff void the 777,700.

I ran that again with Cy as the giver in step 3. This is the end of the explanation of Bo's pledge, as
he sees it in `/due` and `/pledges`:

| After | Roof's `gift_cents` | If Ann gave it | If Cy gave it |
|-|-|-|-|
| Step 3 | 901,100 | "…Ann has given." | "…Ann has given." |
| Step 4 | 901,100 | "…Ann has given." | "…Ann has given. It was set off by Ann's pledge…" |
| Step 5 | 123,400 | "…Ann has given. It was set off by Ann's pledge…" | As after step 4 |

**What the program did:** at step 5, Bo's explanation changes only if the void gift was Ann's, and
Roof's total falls by its amount. So he learns that Ann had given exactly 7,777.00 to Roof. The same
happens if Ann is a trustee and Bo waits for one trustee. It also happens to a gift that stands: I
swapped steps 3 and 4, with just Ann's gift, to Library, and had the last void move it to Roof. Bo's
explanation lost "set off by" just as the 777,700 moved, and didn't if the gift was Cy's.

**The right answer:** Bo can't tell whose gift was voided. Rule 8 of NOTES.md says "A void shows them
no more of my gift than recording it could", and recording it showed him the same in both runs, apart
from ids and times. Ann already counted as having given, so the pledges of one cent that NOTES.md
warns of wouldn't have shown it either. NOTES.md lets a void's words show that she has made a gift,
"though not how much", and says that every pledge is reworded so as not to show whose the gift was.

### For the owner to decide
I saw each of these, and none is in the first review's list.
- **A pledge that's sent twice is owed twice.** Ann sent the same pledge of 500,000 twice, as after a
  lost reply, on a condition that was met. Both fell due, and she couldn't withdraw either. README.md
  only advises an `Idempotency-Key` for gifts and voids.
- **An idempotency key belongs to one account.** Two staff each sent the same gift under README.md's
  `cheque-1042`, and it was recorded twice.
- **Saying no can agree.** `PUT …/agreement` with `{"is_agreed": false}` agreed, and released Ann's
  circle, which she can't undo. The first review saw a payment ignore its body too.
- **A replacement doesn't keep the gift's donor.** Correcting Ann's gift with just `fund_id` and
  `cents` made it anonymous, and suspended Bo's pledge on "Ann gives".
- **Money that has been paid is shown as still to be released.** While Ann's paid 5,000 was suspended,
  `/smallest-gifts` and `/preview` counted it in `released_cents`. The gift that restored it listed it
  in `released` as "falls due", with no sign that it was paid.
- **Stop the old copies before an upgrade.** A copy from before voids (5c94f01) went on serving beside
  today's. It counted a void gift and made Bo's new pledge due, which today's copy then listed as owed,
  though Library had nothing. README.md says that copies can share a database, with no such warning.
- **One stuck appeal can hold up the others.** I held an appeal's lock from psql, and sent it 40 gifts.
  Another appeal's `/funds` waited 29 s, until those got 503. None of them was saved.

### What I tried, and found right
- 1,800 jobs of gifts, voids, pledges, agreements and payments, from 16 callers to three appeals on two
  copies. One copy's database connections were cut 334 times, 71 of them as a commit was answered.
  With keys and retries, nothing was lost or counted twice, and a recount changed no status.
- Upgrading a database from 5c94f01, then repeating an older write and voiding an older gift. Restoring
  a `pg_dump`. README.md's example.
- 12 appeals with 1.2 million gifts and 50,000 donors, with fresh and stale statistics. No request took
  over 0.8 s.
- Nearly full appeals with up to 660 circles, a cascade through 655 circles, and random tangles. The
  slowest void took 0.5 s, and the slowest page of smallest gifts 1.9 s.
- One donor sending 60 costly reads or 450 writes at once. Other appeals' requests took under 0.2 s.
- Misspelt and misplaced fields in a condition, empty and repeated filters, and a repeat after a new token.
