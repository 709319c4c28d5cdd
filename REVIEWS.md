# Reviews

## 2027-01-09, at 53dbf7e
One bug, in the wording of explanations. I found no wrong status, total or release. Amounts are in
cents, and each case begins with a new appeal that has the funds Library and Roof.

### Bug: a void makes the true explanations of unrelated pledges false
1. Staff record 10,000 to Library.
2. Ann pledges 5,000 to Library if it reaches 10,000.
3. Bo pledges 100 to Roof if Library reaches 15,000.
4. Cy pledges 700 to Library if it reaches 10,000. Each of the three has fallen due as it was entered.
5. Staff record 1 to Roof, and void that with no replacement. No condition watches Roof.

| In `/due` | Before the void | After it |
|-|-|-|
| Cy's | "…without it that fund has 150.00." | "…without it that fund has 100.00." |
| Bo's | "…has 150.00." | "…has 157.00. It was set off by Ann's pledge 1 and Cy's pledge 3." |

**The right answer:** Cy's says 150.00. Without his pledge, Library had that when it fell due, and
still has it by `/funds`. It has never had 100.00 since he pledged. Bo's doesn't say that Cy's pledge
set it off, since it was due before Cy's was made, as `due_at` shows, and has never needed it. Rule 9
of NOTES.md says that an explanation's figures and names are true. NOTES.md lets an unrelated one
"move on to today's figures", but 100.00 isn't today's figure. Nobody owes a wrong amount.

### For the owner to decide
I saw each of these. Most are deliberate, but each could hurt someone.
- **A mistyped or false pledge can't be put right once it's due.** Bo pledged 100,000,000,000 to
  Library on a condition that was already met. That released Ann's 500,000, which waited for Library
  to reach 1,000,000. Bo can't withdraw it (409), nor can staff (403). Only voiding the true gift
  that met his condition would suspend it.
- **A void hides money that has been paid** (NOTES.md's first question). Ann's 5,000 was paid and then
  suspended. It left `paid_cents` and `/due?status=paid`, `/pledges` showed no sign of the payment,
  and Bo's pledge on "Ann gives" waited.
- **Two steps can't be undone while a paid pledge is suspended** (beside the second question). If
  staff take the mark off the wrong line, they can't put it back (409 `not_due`), and the pledge is
  restored as `due`, to be billed again. And its donor can give a new agreement (200), but can't take
  that back (409 `already_due`).
- **A cheque can still count twice.** A gift from Ann for her paid pledge's fund and amount was taken
  without warning, and released Bo's pledge. Staff have to notice that, and void it.
- **Input that a route doesn't take can be ignored without warning.** `PUT …/payment` with
  `{"cents": 100}` marked a pledge of 5,000 as paid in full. `/due?donor_id=…`, which `/pledges` takes,
  listed other donors' entries, and the misspelt `/due?staus=due` listed a paid one.
- **An agreement covers circles that its donor never saw.** Ann agreed while hers was the only pledge.
  Bo then pledged the whole goal if Ann gives, and agreed, and both fell due.
- **A donor can learn another's gift.** With two pledges of one cent, Bo saw when Ann first gave, and
  Library's total just after it, which gives the amount.

### What I tried, and found right
- 300 random stories (17,500 writes) of gifts, pledges, agreements, withdrawals, voids and payments,
  against a separate model. After each write I compared the paged lists, totals, circles and smallest
  gifts, and checked that no explanation counted more than stood.
- Odd text, amounts at and past the limits, unknown and repeated JSON fields, odd ids, reused
  idempotency keys, strangers, and donors on staff's routes.
- 2,000 pledges, 1,000 funds and 200 trustees, with names of 100 characters. I marked every pledge
  while paging through `/due?status=due`, and then voided and restored them. None of the timed
  requests took over 0.4 s.
- Marks racing voids and gifts, 600 gifts from 60 callers at once, and staff ending each other's tokens.
- Killing the server during marks and gifts, and sending them all again after a restart. Nothing was
  lost or counted twice.
