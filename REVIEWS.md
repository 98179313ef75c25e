# Reviews

## 2027-01-09, at ca8dc17

### What was tried
- **On the built server:** odd names, dates and bodies; days on which the clocks change; a stranger on
  another's trip and offer; races for the last boat and for one offer; a repeated closure; restarts, with
  an offer open and with a hold that expired meanwhile; a full day with the longest names; and 200 days
  of 500 trips.
- **On a scratch copy whose clock could be set:** about 12,000 random days of bookings, storms,
  corrections and offers, checked for overbooking, balances and `changed`, and 900 large days of up to
  500 trips. Nothing panicked, and no closure or round took over 0.05 s.

### Bugs
Both were seen on the program as committed. Days run from 09:00 to 20:00 with the default dock, unless
a case says otherwise.

**1. A trip on hold that the storm missed is canceled to make room for one that the storm hit.**
On a future day with 1 boat:

1. Ann books 10:00 for 60, with `max_delay` 240. Bob books 14:00 for 120, with `max_delay` 90. Cy books
   17:00 for 120, with `min_minutes` 30.
2. The manager closes the lake from 09:00 with no `until`, corrects dusk to 18:00, and then sets `until`
   to 14:00.

*Right:* Bob goes 14:00–16:00, Cy goes 17:00–17:59, and Ann is canceled. The closure touches only Ann's
time, and rule 18 says that Cy's trip is never canceled to make room for hers. Without Ann's booking,
Bob and Cy get just those times.

*Seen:* Ann goes 14:00–15:00, Bob is delayed to 15:30–17:30, and **Cy is canceled**.

It doesn't take a correction. On another future day with 1 boat:

1. Cy books 11:00 for 180, with `max_delay` 360 and `min_minutes` 150. Ann books 14:30 for 30, and Bob
   books 15:30 for 60, both with `max_delay` 60.
2. The manager closes the lake from 13:00 with no `until`. Dee books 11:00 for 60.
3. The manager adds a closure from 14:00 until 15:30, and calls off the first by setting `until` to 13:00.

*Right:* Bob goes 15:30–16:30 and Cy 17:00–19:59, as they do without Ann's booking, and Ann is canceled.

*Seen:* Ann goes 15:30–16:00, Bob is delayed to 16:30–17:30, and **Cy is canceled**.

**2. A party's boat number changes after its briefing has begun** (minor). On today's date, with 3 boats
and 3 berths, and the dock open:

1. Bob, Ann and Dee each book the same launch, 11 minutes from now, for 60. Bob cancels.
2. Half a minute into the briefing, the running order has Ann on boat 2 and Dee on boat 3. Cy then books
   a trip for hours later.

*Right:* Ann and Dee keep their boats. NOTES.md says that once a briefing begins, only a smaller fleet
changes a number, and the dockhands are already briefing them on those boats.

*Seen:* the running order now has **Ann on boat 1 and Dee on boat 2**, which was Ann's. Dee could also
still cancel, though README.md allows that only until the briefing begins. Both happen only during the
briefing's first minute. A launch, by contrast, counts as soon as the clock shows its time.

### For the owner to decide
README.md or NOTES.md allows each of these, but each could hurt someone. All were tried.

- **A storm can cancel a trip when everyone could have gone in full.** With 1 boat, Ann books 09:00 for
  120 (`max_delay` 240), Bob 12:00 for 30 (120) and Cy 13:00 for 30 (240). A closure from 09:00 until
  12:00 cancels Ann, though Bob at 12:00, Ann at 13:00 and Cy at 15:30 would suit all three. About 1 in
  200 random days of three such patient customers lost a trip this way.
- **A trip can stay on hold when it can't possibly go.** Ann books 17:00 for 60, the lake closes with no
  `until`, and dusk is corrected to 16:00. She's on hold, with no rain check, until 14:50. If she cancels
  to get it sooner, NOTES.md gives her no offer.
- **Short warning leaves a boat out longer than no warning.** With 1 berth and two boats out at 12:00,
  closing from now has both back by 12:15. Closing from 12:14 has them back at 12:14 and 12:19.
- **A mistaken closure can't be undone.** One with an `until` cancels trips at once, and calling it off
  straight away doesn't bring them back.
- **"Until further notice" ends at midnight.** The next morning's trips stay confirmed.
- **Anyone can fill a day, and get credit for it.** Joining is free and no money is taken. One new
  customer booked all 20 boats for a whole day, and canceling a booking earns all of its minutes as
  credit.

## 2027-01-09, at 75e3947

This one looked where the review above didn't. The code is the same, so its two bugs still stand.

### What was tried
- **On the built server:** data from five earlier builds; data files cut short, altered or removed; a
  second server on the same data; retries after a crash of a closure, a round and an acceptance, on a
  day of 500 trips; a manager who dismisses herself; a dismissed dockhand; logging out; mistyped
  closures; and one customer with 31,000 trips. None of that went wrong.
- **Through a caller of the unchanged planning code:** over 3 million small random days, most with a
  second change to the closures that should have cost nothing. That found the bug below. A million of
  them were checked against rule 8, for briefings that give way, and for trips that give way for nothing,
  and showed nothing that NOTES.md doesn't allow. In a search of about 50,000 large days for a slow
  closure, the worst took 0.25 s of the second that it may.

### Bugs
**3. Ending a storm sooner, or just sending its end again, cancels a confirmed trip that it missed.**
Seen on the program as committed. On today's date, from 09:00 to 20:00, with 4 boats and the default dock:

1. Ann, Bob and Cy book 09:00, 09:30 and 10:00, each for 240 with `min_minutes` 60. Dee books 12:13 for 60.
2. At 11:48 the manager closes the lake from 12:00 until 12:10. Bob is due in at 11:58, Ann at 12:00 and
   Cy at 12:05, and Dee is still confirmed for 12:13.
3. In the same minute, the manager does any one of these: sets `until` to 12:05, sets it to 12:10 again,
   or adds a closure from 19:00 until 20:00.

*Right:* nothing changes, and Dee goes at 12:13. No closure touches her trip, and the plan of step 2 still
works. Rule 14 says that such a trip isn't taken when the recalled boats can make room, which they had
already done. NOTES.md also says that ending a closure early only helps.

*Seen:* each time, Cy's landing moves to 12:03 and **Dee is canceled**. The lake is clear two minutes
sooner than in step 2, but only because Bob had come in early to spare her.

Dee is also canceled if step 2 has no `until`, as NOTES.md advises, and the manager sets it to 12:10 in the
same minute. That too is against rule 14, since the same storm in one request spares her.

It's rare, and the cases that were looked at had 11 to 24 minutes' warning. To reach 11:48 on the built
server, book first, and restart it at 48 minutes past an hour with a `LAKE_ZONE` in which that hour is 11.

### For the owner to decide
README.md or NOTES.md allows each of these, but each could hurt someone. All were tried.

- **An added boat goes to a newcomer ahead of a trip on hold.** With 1 boat, Ann books 10:00 for 120
  (`max_delay` 240) and Bob 12:30 for 150. Closures from 15:00 with no `until`, and from 09:00 until 12:30,
  put Ann on hold. The manager adds a boat, but Ann stays on hold, and a round offers her nothing. Cy books
  12:30 for 150, and setting `until` to 15:30 then cancels Ann. Without Cy, it confirms her for 12:30.
- **A mistyped dusk cancels trips on hold, and the manager isn't told.** Ann is on hold for 15:00, for 120.
  At 12:30, setting dusk to 14:00 cancels her, and putting it straight back doesn't undo that. The reply
  doesn't name her, and nor does the next closure's `changed`. She can still get an offer.
- **Too short an `answer_by` uses up everyone's one offer.** A round that lapses a minute later is taken,
  though customers aren't sent messages. Later rounds offer those trips nothing, even after the closure
  is changed.
