# Notes

README.md explains what it means for a storm to *hit* or *miss* a trip, and for boats to *make room*.

## Rules that must always hold
1. **Closures.** No boat is launched while the lake is closed.
2. **Dusk.** Every trip is planned to end before dusk.
3. **My terms.** My trip is never shorter, or later, than I said I'd accept. Otherwise it's canceled. A boat
   that has to come in before its minimum counts as not provided, and is credited in full.
4. **My minutes.** The minutes I paid for always equal the minutes provided plus the minutes credited.
   Minutes that are still promised, even on hold, count as provided.
5. **My credit** is never taken back, and no minute of it is spent twice.
6. **The dock.** The plan never gives one boat to two trips at once, or puts more boats at the dock than fit.
7. **Access.** No other customer can see or change my trips. Only a manager can correct a day, or close or
   reopen the lake.
8. **Recalls.** A boat that has left stays in the running order, and is recalled if a closure would catch
   it. It gets its recall minutes to come in, and never lands later than it was last due.
9. **Minimums.** A recall never cuts my trip below my minimum if another order of the recalled boats'
   landings would spare it without doing that to someone else. But clearing the lake comes first, so saving
   a minimum never leaves more boats out after the closure begins, or makes the last one land later.
10. **No needless loss.** A storm never cancels, holds, shortens or delays my trip while the plan has a
    better place for it, with the other trips where they are. That means one that I'd accept, no earlier
    and no longer than I was last told. Longer is better, and then earlier.
11. **Missed trips.** A storm that misses my trip never takes it from me when the recalled boats could have
    made room. Nor does a change to the closures cancel or hold my confirmed trip that it misses, unless it
    closes the lake sooner for a boat that's out.
12. **Missed holds.** If the storm misses my trip on hold, and I can still be briefed for its promised time,
    it's never canceled in favor of one that the storm hit, even by way of a third trip. This is measured
    before any boat makes room, and boats make room only on the four conditions in README.md. So if a recall
    takes my berth, I can still lose my trip, just as I would if the storm had come in one request.
13. **Offers.** While my offer is open and my credit covers it, accepting gets me exactly that time, and only
    once. An offer never costs anyone their trip, and spends none of my credit unless I accept it.
14. **Corrections.** Correcting a day never moves, shortens or cancels my confirmed trip.
15. **Boat numbers.** Once my briefing has begun, only a smaller fleet changes my boat's number. If a storm
    holds or delays my party during its briefing, this counts from the new one.
16. **Canceled bookings** of other people never stop me from booking, or the manager from closing the lake.

## Other rules

### The service
- It takes no money, and counts a booking's minutes as paid. Whoever bills customers has to charge for a
  canceled booking too, since that earns a rain check. Rain checks can be spent at once, on any day, and
  never expire.
- It sends no messages. Customers read their trips, by date and then in the order of booking, and the
  manager gets the trips that `changed`. A new boat number isn't a change, but a withdrawn offer is.
- It takes it that the dock follows the running order. Nobody reports launches, late returns or no-shows,
  and a trip that's over stays `confirmed`.
- A day has at most 200 boats, 20 berths and 500 trips, counting open offers but not canceled trips. A
  customer has at most 20 on a day, counting both. Each dock job takes 1 to 120 minutes, and a day's hours
  can't span a change of the clocks.
- Anyone can tell from the free times when the dock is busy, and a refusal shows that a day is full.

### Times
- A boat has left, a briefing has begun and an offer has lapsed as soon as the clock shows its time. A trip
  can still be booked for a briefing in that minute, and then can't be canceled. If the manager closes the
  lake in the minute of a launch, "now" is the next one, so that boat is recalled and not held back.
- A closure includes its `from` and not its `until`, so a boat may be due back as it begins, or launch as
  it ends after a briefing during it. A trip has to be due back at least a minute before dusk.
- A `from` or an `until` in the past means now. An `until` at or before a coming closure's start calls it
  off. A closure that has ended can't be changed, and closures that overlap are ended one by one.
- A closure belongs to one day. One with no `until` lasts to the end of that day, and the next day's trips
  launch unless the manager closes that day too.

### Recalls and making room
- Boats choose landings in the order that they were due: the last free one before the closure, or else the
  first after. So with short warning the first may stay out until the closure begins, though calling it
  sooner would clear the lake sooner. They trade only to save a minimum or a trip, and never trade a
  minimum away. Trips that are short are tried in the order of booking.
- Even a short closure ends the trips that it catches, and those parties go out again only by booking or by
  an offer. A boat that no closure has caught is never called in early, even if its landing is needed.
- A boat that was recalled earlier can trade and make room until it lands, even if its closure is called
  off, with its recall minutes counted from the change. Otherwise it's timed afresh only if it's due after
  a closure begins. But if a change closes the lake no sooner for any boat, and new landings would take a
  berth from a missed trip, confirmed or on hold, they all keep their landings.
- Boats make room only for a trip's promised time, first for parties that are being briefed, and then in
  the order of booking. A freed berth goes to that trip, and not to a party that has given way or to a boat
  that had lost its minimum anyway.
- "No other waiting trip has to move" is measured from the plan in which no boat makes room. So a hit trip
  that has been planned into the lost trip's time keeps it, with all of its minutes. The one exception is a
  missed trip that gave way into that time, which goes back to its own if there's room for both.
- Boats that make room come in no sooner than they need to, and land later only if sooner wouldn't do. They
  keep their order as far as minimums allow, but one that provides nothing anyway comes in early before one
  that would lose minutes.

### Waiting trips and holds
- What a customer has been told stands. A replan never moves a trip earlier, lengthens it, or undoes a
  recall or a cancellation.
- A missed trip isn't canceled to make room for another, unless a recalled boat needs its berth. A party
  that's being briefed isn't asked to give way, and loses a berth to a recall only if no party that's yet
  to be briefed could give one up. Otherwise, whoever booked first keeps the berth.
- Lost time is shared in steps of 5% of a trip, or of 10%, 25% or 50% when over 75, 150 or 250 trips may
  move. What's left over is then handed back to the minute.
- A trip on hold is planned again only when the manager adds or changes a closure, and not when a time
  comes free. Until then, bookings and offers may take its promised time, and they keep it.
- A missed hold gets its promised time back, unless it's now past dusk, or a confirmed trip, a recalled boat
  or a hold that was booked earlier has it. It then chooses another time ahead of the hit trips. Other
  missed trips may still give way to those if that only makes the hold shorter or later.
- A hold expires once a briefing that began now would be too late for its `max_delay`, or for its minimum
  before dusk. Until then it stays on hold, even if its promised time is past a corrected dusk. A correction
  can make it expire at once, and a later dusk doesn't bring it back.

### Corrections
- The new values are for the whole day, so trips that are over have to fit them. Canceled trips, holds and
  lapsed offers don't. A trip that a storm canceled gets an added boat only through a round of offers.
- A refusal changes nothing, and is the first of these that applies: `has_bookings` if another setting
  differs, `too_late` if the clock has reached the old dusk or the new one, `has_bookings` if dusk is too
  early, and `has_bookings` if there are too few boats.
- A smaller fleet loses its highest numbers. Briefed parties are renumbered only if one of their numbers is
  gone, even if they're out, and then a party that still has its boat keeps a number that the fleet has.

### Offers
- A hold that expired counts as canceled by the storm. A trip that its customer canceled gets no offer, even
  if it was on hold, and nor does one that was canceled before offers existed. Asking to cancel a trip that
  a storm has canceled changes nothing. A make-up trip that a storm takes qualifies in its own right.
- An offer is on the trip's own day, no sooner than booked, though it may be past `max_delay`. Its briefing
  is no sooner than `answer_by`, or than its party has landed. Ties go to the earliest time, and to whoever
  booked first.
- An offer is at least the trip's minimum, or 30 minutes if the trip provides its minimum already. It's no
  longer than the customer's balance, less their other open offers on any day.
- An open offer isn't in the running order, and its credit stays free to spend, so accepting may get
  `not_enough_credit`. Answering when none is open gets `no_offer`. The new trip keeps the old `max_delay`,
  and the old minimum or its own length, whichever is less.
- An offer that's declined or lapses is still the trip's one offer. If the clock is set back, a lapsed one
  is open again, unless the day has since had a booking, a round, a correction or a change to its closures.
- A closure withdraws the offers even if it touches none of them, or its `until` stays the same, but not if
  it's refused.
