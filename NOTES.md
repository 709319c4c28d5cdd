# Notes

## What must always hold
1. My pledge falls due only when my condition is met, and it never counts toward that itself. So a
   trustee's pledge doesn't make them count toward its own condition.
2. My pledge is released with a circle only if I, and every other donor in it, have agreed.
3. However often my pledge is suspended and restored, it has one entry in what's due, and I never owe
   more than I promised, once. A due pledge stays due unless a void suspends it. In these rules, one
   that's `paid` is still due.
4. No pledge is left waiting or suspended once its condition is met, or its whole circle has agreed.
5. The same gifts unlock the same pledges, in whatever order they arrive.
6. The smallest gift that's shown for a fund does start a cascade, and one cent less doesn't.
7. Nobody can make, withdraw or agree to my pledge without my token. Only staff record or void gifts,
   and no gift is erased.
8. Other donors see my gifts only in a fund's total, except that a condition or an explanation can
   show that a named donor or a trustee has given. If a void changes no pledge's status, and nobody
   starts or stops counting as having given toward any condition, they see the same whoever's gift
   it was.
9. Each pledge that's due is explained. The figures and names in that are true when it's written, by
   a void too, and none goes on counting a void gift or a suspended pledge.
10. Every circle is listed, by itself or within a larger one, and no pledge is listed in two.
11. Once my token has been replaced, nothing more is saved with it, even by a request that had begun.
12. After any void, the pledges that are due are exactly those that would be due had only the gifts
    that stand been recorded, given today's pledges and agreements.
13. Only staff can mark a pledge as paid, or take the mark off.
14. Marking a pledge, or taking the mark off, never changes what a fund has raised, and releases
    nothing.
15. A request with a body or a query parameter that its route doesn't take changes nothing.

## Other rules

### Appeals and conditions
- Appeals are separate, so a gift or a pledge in one counts for nothing in another. They don't end.
- An appeal's trustees and a fund's target can't be changed, since pledges rest on them.
- A pledge has one condition. If that's already met, the pledge falls due at once, and if it asks for
  more trustees than the appeal has, the pledge is refused.
- A donor has given if they have any standing gift or due pledge in the appeal, whatever its fund and
  size. That counts toward the conditions of their own other pledges too.

### Agreements and circles
- An agreement is given for a pledge, and not for one list of names. It says "release this together
  with other agreed pledges, if they meet its condition". A donor can agree before any circle exists,
  and the agreement lasts until it's taken back. Agreeing to a due or paid pledge saves nothing.
- If part of a circle can stand by itself, it's released once all of its own donors agree. The rest
  then fall due if their conditions are met, even if their donors never agreed.
- `/circles` leaves out a pledge that only follows a circle. But if its donor has agreed, it's
  released in the same round, with `in_circle` true.

### Suspended pledges and marks
- A donor can withdraw a pledge, or take back its agreement, unless it's due or has a mark. So it
  matters whether that comes before or after a gift. The donor of a suspended pledge that has a mark
  can agree, but can't take that back until staff take the mark off, as they might after a refund.
- A suspended pledge is otherwise like a waiting one, and keeps any agreement. Its entry has
  `in_circle` false and words that name nobody and no amount, even once the pledge is withdrawn.
- A mark says that a pledge was paid in full, and is independent of whether it's due or suspended. A
  void suspends a paid pledge like any other, and one with a mark is restored as `paid`, so it isn't
  billed again. Meanwhile its money is in none of a fund's totals, and refunds aren't tracked.
- A pledge has an `explanation` unless it's waiting, and `paid_at` while it has a mark. A release, in
  a preview too, has `restored` if it was suspended and `already_paid` if it has a mark, and
  `released_cents` includes those.
- A restored pledge's entry keeps its `id`, its place and its first `due_at`. It gets a `restored_at`,
  and the `cause`, `cause_id` and `round` of the cascade that restored it.
- Marking a waiting pledge gets 409 `not_due`. Marking a withdrawn one, or taking its mark off, gets
  404, even if it has an entry in `/due`.

### Voids
- A void gift counts for nothing, and can't be unvoided. A reason has up to 200 characters.
- A replacement is an ordinary gift. If the void gift has a donor, the replacement has to give a
  `donor_id`, which may be null, or it gets 400 `donor_needed`.
- Voiding and replacing are one step, so a pledge that's due before and after isn't suspended or
  restored. Its entry keeps its cause, its round and `in_circle`, even if that cause is the void
  gift, or the pledge now stands only with a circle, or no longer needs one.
- What a replacement releases is numbered from round 1, as for any gift. If a pledge stays due only
  through those, it takes its turn among them, so `released` can skip a round.
- A void rewords a pledge that stays due only if its condition has lost one of these:
  - A gift to the fund that it watches, replaced or not.
  - A pledge, now suspended, to that fund, from the donor that it names, or from a trustee if it
    waits for trustees.
  - If it waits for trustees, one who no longer counts toward it.
- New words give all that the fund has now raised without the pledge, or all who have now given. They
  name no other pledge, and end by saying so if a circle had released it.

### What others can see
- Everyone who's signed in sees every pledge, its donor's name, and when it was marked as paid.
- Anyone can learn whether a donor has given, by pledging on that condition. And anyone who watches a
  fund's total can see it move with each gift and void. So two pledges of one cent can show when a
  donor first gave, and how much.
- Outside the case in rule 8, a void can show whose gift it was, as when a pledge on "Ann gives" is
  suspended, or a trustee's name leaves an explanation, even that of their own pledge.
- Only staff see a gift's id, since ids would count other people's gifts. For a donor it's null, as
  are the `cause_id` of what a gift set off, and a void's `reason`, `voided_by` and `replacement_id`.

### Accounts and limits
- Staff can pledge for themselves. They're also trusted to issue a donor's token, and so to act as
  them, and to add more staff.
- No account can be closed. To shut someone out, replace their token and those that they've issued.
- An amount is 1 to 100,000,000,000 cents, in one currency. A name has up to 100 characters.
- An appeal has up to 200 trustees and 2,000 pledges, of which one donor may have 50. Due, paid and
  suspended pledges count, so 40 donors can fill an appeal for good. Withdrawn ones don't. There's no
  limit on gifts or funds.
- An account can make 500 writes to its pledges at once, and then 500 an hour, on each copy of the
  server. More get 429. Gifts, voids and marks have no such limit.
- A page has up to 100 items, or 20 funds' smallest gifts.
- Input that a route doesn't take is refused after a 401, or a 403 for the caller's role, and before
  anything is looked up. So it gets 400 even if the appeal doesn't exist or the pledge is another's.
- A repeated write whose reply was over 1 MiB gets 409 `already_done`, and isn't done again.
- `/healthz` says that the server is up, even while the database is down.
