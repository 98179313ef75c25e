# Reviews

## 2027-01-09, at ca8dc17

### What was tried
- **On the built server:** odd names, dates and bodies; days on which the clocks change; a stranger on
  another's trip and offer; races for the last boat and for one offer; a repeated closure; restarts, with
  an offer open and with a hold that expired meanwhile; a full day with the longest names; and 200 days
  of 500 trips.
- **On a scratch copy whose clock could be set:** about 12,000 random days of bookings, storms,
  corrections and offers, checked for overbooking, balances and `changed`, and 900 large days of up to
  500 trips. Nothing panicked, and no closure or round took over 0.05 s.

### Bugs
Both were seen on the program as committed. Days run from 09:00 to 20:00 with the default dock, unless
a case says otherwise.

**1. A trip on hold that the storm missed is canceled to make room for one that the storm hit.**
On a future day with 1 boat:

1. Ann books 10:00 for 60, with `max_delay` 240. Bob books 14:00 for 120, with `max_delay` 90. Cy books
   17:00 for 120, with `min_minutes` 30.
2. The manager closes the lake from 09:00 with no `until`, corrects dusk to 18:00, and then sets `until`
   to 14:00.

*Right:* Bob goes 14:00–16:00, Cy goes 17:00–17:59, and Ann is canceled. The closure touches only Ann's
time, and rule 18 says that Cy's trip is never canceled to make room for hers. Without Ann's booking,
Bob and Cy get just those times.

*Seen:* Ann goes 14:00–15:00, Bob is delayed to 15:30–17:30, and **Cy is canceled**.

It doesn't take a correction. On another future day with 1 boat:

1. Cy books 11:00 for 180, with `max_delay` 360 and `min_minutes` 150. Ann books 14:30 for 30, and Bob
   books 15:30 for 60, both with `max_delay` 60.
2. The manager closes the lake from 13:00 with no `until`. Dee books 11:00 for 60.
3. The manager adds a closure from 14:00 until 15:30, and calls off the first by setting `until` to 13:00.

*Right:* Bob goes 15:30–16:30 and Cy 17:00–19:59, as they do without Ann's booking, and Ann is canceled.

*Seen:* Ann goes 15:30–16:00, Bob is delayed to 16:30–17:30, and **Cy is canceled**.

**2. A party's boat number changes after its briefing has begun** (minor). On today's date, with 3 boats
and 3 berths, and the dock open:

1. Bob, Ann and Dee each book the same launch, 11 minutes from now, for 60. Bob cancels.
2. Half a minute into the briefing, the running order has Ann on boat 2 and Dee on boat 3. Cy then books
   a trip for hours later.

*Right:* Ann and Dee keep their boats. NOTES.md says that once a briefing begins, only a smaller fleet
changes a number, and the dockhands are already briefing them on those boats.

*Seen:* the running order now has **Ann on boat 1 and Dee on boat 2**, which was Ann's. Dee could also
still cancel, though README.md allows that only until the briefing begins. Both happen only during the
briefing's first minute. A launch, by contrast, counts as soon as the clock shows its time.

### For the owner to decide
README.md or NOTES.md allows each of these, but each could hurt someone. All were tried.

- **A storm can cancel a trip when everyone could have gone in full.** With 1 boat, Ann books 09:00 for
  120 (`max_delay` 240), Bob 12:00 for 30 (120) and Cy 13:00 for 30 (240). A closure from 09:00 until
  12:00 cancels Ann, though Bob at 12:00, Ann at 13:00 and Cy at 15:30 would suit all three. About 1 in
  200 random days of three such patient customers lost a trip this way.
- **A trip can stay on hold when it can't possibly go.** Ann books 17:00 for 60, the lake closes with no
  `until`, and dusk is corrected to 16:00. She's on hold, with no rain check, until 14:50. If she cancels
  to get it sooner, NOTES.md gives her no offer.
- **Short warning leaves a boat out longer than no warning.** With 1 berth and two boats out at 12:00,
  closing from now has both back by 12:15. Closing from 12:14 has them back at 12:14 and 12:19.
- **A mistaken closure can't be undone.** One with an `until` cancels trips at once, and calling it off
  straight away doesn't bring them back.
- **"Until further notice" ends at midnight.** The next morning's trips stay confirmed.
- **Anyone can fill a day, and get credit for it.** Joining is free and no money is taken. One new
  customer booked all 20 boats for a whole day, and canceling a booking earns all of its minutes as
  credit.
