# Notes

## Open questions about the spec
- **Does a trustee count as having given, toward their own pledge on trustees, through that pledge?**
  Today they don't, as in rule 1. So voiding their last gift rewords that pledge, or it could go on
  naming them for a void gift (rule 9). That can show whose gift it was, though the pledge still makes
  them count toward everyone else's conditions. Rule 8 takes this as their ceasing to count.

## What must always hold
1. My pledge falls due only when my condition is met, and it never counts toward that itself.
2. My pledge is released with a circle only if I, and every other donor in it, have agreed.
3. However often my pledge is suspended and restored, it has one entry in what's due, and I never owe
   more than I promised, once. A due pledge stays due unless a void suspends it. In these rules, one
   that's `paid` is still due.
4. No pledge is left waiting or suspended once its condition is met, or its whole circle has agreed.
5. The same gifts unlock the same pledges, in whatever order they arrive.
6. The smallest gift that's shown for a fund does start a cascade, and one cent less doesn't.
7. Nobody can make, withdraw or agree to my pledge without my token. Only staff record or void gifts,
   and no gift is erased.
8. Other donors see my gifts only in a fund's total, except that a condition or an explanation can
   show that a named donor or a trustee has given. If a void changes no pledge's status, and nobody
   starts or stops counting as having given, they see the same whoever's gift it was.
9. Each pledge that's due is explained. The figures and names in that are true when it's written, by
   a void too, and none goes on counting a void gift or a suspended pledge.
10. Every circle is listed, by itself or within a larger one, and no pledge is listed in two.
11. Once my token has been replaced, nothing more is saved with it, even by a request that had begun.
12. After any void, the pledges that are due are exactly those that would be due had only the gifts
    that stand been recorded, given today's pledges and agreements.
13. Only staff can mark a pledge as paid, or take the mark off.
14. Marking a pledge, or taking the mark off, never changes what a fund has raised, and releases
    nothing.
15. A request with a body or a query parameter that its route doesn't take changes nothing.

## Other rules
- Appeals are separate. A gift or a pledge in one counts for nothing in another.
- An appeal doesn't end, so pledges wait for as long as it takes.
- An appeal's trustees and a fund's target can't be changed, since pledges rest on them.
- A pledge has one condition. One that's already met makes it fall due at once.
- A condition that asks for more trustees than the appeal has is refused.
- A condition names a donor, and not a pledge. Any standing gift or due pledge of theirs in the appeal
  meets it, whatever its fund and size.
- A donor's other gifts and pledges do count toward their condition. Only the pledge itself doesn't.
- A pledge is paid in full or not at all. It has already been counted, so mark it, and don't record
  its payment as a gift too.
- A void that undoes a paid pledge's condition suspends it like any due one. It keeps its mark, so
  that it's restored as `paid` and isn't billed again. Meanwhile its money is in none of a fund's
  totals, and refunds aren't tracked.
- While a suspended pledge has a mark, its donor can't withdraw it or take back its agreement. Staff
  have to take the mark off first, as they might after a refund.
- Marking a suspended pledge, or taking its mark off, leaves it suspended. Marking a waiting one gets
  409 `not_due`.
- `released_cents`, in a preview or a smallest gift, includes pledges that have already been paid.
- Marking a withdrawn pledge, or taking its mark off, gets 404, even if it has an entry in `/due`.
- An agreement is given for a pledge, and not for one list of names. It says "release this together
  with other agreed pledges, if they meet its condition". A donor can agree before any circle exists,
  and the agreement lasts until it's taken back. Agreeing to a due or paid pledge saves nothing.
- If part of a circle can stand by itself, it's released once all of its own donors agree. The rest
  then fall due if their conditions are met, even if their donors never agreed.
- `/circles` leaves out a pledge that only follows a circle. But if its donor has agreed, it's
  released in the same round, with `in_circle` true.
- It does matter whether a withdrawal comes before or after a gift, since it's too late while the
  pledge is due. The same goes for taking back an agreement.
- A void gift counts for nothing, and can't be unvoided. Its replacement is an ordinary gift.
- Voiding and replacing are one step, so a pledge that's due before and after isn't suspended or
  restored. Its entry keeps its cause and round, even if that cause is the void gift. It keeps
  `in_circle` too, even if the pledge now stands only with a circle, or no longer needs one.
- An explanation that an older build's void wrote stays until its condition loses something.
- What a replacement releases is numbered from round 1, as for any gift. If a pledge stays due only
  through those, it takes its turn among them, so `released` can skip a round.
- A suspended pledge is like a waiting one, and keeps any agreement. Its explanation names nobody and
  no amount. Its entry has `in_circle` false, and keeps those words if the pledge is withdrawn.
- Everyone who's signed in sees every pledge, its donor's name, and when it was marked as paid.
- Anyone can learn whether a donor has given, by pledging on that condition. And anyone who watches a
  fund's total can see it move with each gift and void. So two pledges of one cent can show when a
  donor first gave, and how much.
- Only staff see a gift's id, since ids would count other people's gifts. For a donor it's null, as
  are the `cause_id` of what a gift set off, and a void's `reason`, `voided_by` and `replacement_id`.
- Staff can pledge for themselves. They're also trusted to issue a donor's token, and so to act as
  them, and to add more staff.
- No account can be closed. To shut someone out, replace their token and those that they've issued.
- An amount is 1 to 100,000,000,000 cents, in one currency. A name has up to 100 characters.
- An appeal has up to 200 trustees and 2,000 pledges, of which one donor may have 50. Due, paid and
  suspended pledges count, so 40 donors can fill an appeal for good. Withdrawn ones don't. There's no
  limit on gifts or funds.
- An account can make 500 writes to its pledges at once, and then 500 an hour, on each copy of the
  server. More get 429. Recording and voiding gifts have no such limit, and nor does marking a pledge
  or taking the mark off.
- Input that a route doesn't take is refused after a 401, or a 403 for the caller's role, and before
  anything is looked up. So it gets 400 even if the appeal doesn't exist or the pledge is another's.
- A repeated write whose reply was over 1 MiB gets 409 `already_done`, and isn't done again.
- `/healthz` says that the server is up, even while the database is down.
- A page has up to 100 items, or 20 funds' smallest gifts.
