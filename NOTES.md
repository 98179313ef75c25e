# Notes

## Rules that must always hold
1. No boat is launched while the lake is closed.
2. Every trip is planned to end before dusk.
3. My trip is never shorter, or later, than I said I'd accept. Otherwise it's canceled. A boat
   that has to come in before its minimum counts as not provided, and is credited in full.
4. The minutes I paid for always equal the minutes provided plus the minutes credited. Minutes that
   are still promised, even on hold, count as provided.
5. My credit is never taken back, and no minute of it is spent twice.
6. The plan never gives one boat to two trips at once, or puts more boats at the dock than fit.
7. No other customer can see or change my trips, and only a manager can close or reopen the lake.
8. A recall never cuts my trip below my minimum if another order of the recalled boats' landings would
   spare it without doing that to someone else.
9. Clearing the lake comes first. Saving a minimum never leaves more boats out after the closure
   begins, or makes the last one land later.
10. A recalled boat gets its recall minutes to come in, and never lands later than it was last due.
11. A storm never cancels my trip, or puts it on hold, while the plan has room for it on terms that
    I'd accept, no earlier and no longer than I was last told.
12. A boat that has left stays in the running order, and is recalled if a closure would catch it.
13. A storm never shortens or delays my trip while the plan has room for it to be longer, or as long
    and earlier, with the other trips where they are.
14. A storm that misses my trip never takes it from me when the recalled boats could have made room, at
   no cost to a minimum, to another waiting trip or to clearing the lake.
15. Other people's canceled bookings never stop me from booking, or the manager from closing the lake.
16. While my offer is open and my credit covers it, accepting gets me exactly that time, and only once.
17. An offer never costs anyone their trip, and spends none of my credit unless I accept it.
18. Once no closure touches the time that my trip on hold was last promised, and I can still be briefed
    for it, my trip is never canceled to make room for one that a closure touches, even by way of a third
    trip. This is measured before any boat makes room, and boats make room only on the four conditions in
    README.md. So if a recall takes my berth, I can still lose my trip, just as I would if the storm had
    come in one request.
19. Correcting a day never moves, shortens or cancels my confirmed trip.
20. Only a manager can correct a day.
21. Unless it closes the lake sooner for a boat that's out, a change to the closures never cancels my
    confirmed trip that no closure touches, or puts it on hold.
22. Once the clock shows my briefing's time, only a smaller fleet changes my boat's number.

## Other rules
- The service takes no money. It counts only minutes, and takes a booking's minutes as paid. Whoever
  bills customers has to charge for a booking even if it's canceled, since canceling earns a rain check.
- What a customer has been told stands. A replan never moves a trip earlier, lengthens it, or undoes
  a recall or a cancellation, so ending a closure early only helps trips on hold and new bookings. A
  manager who doesn't know when a storm will end should leave out `until`.
- A trip that no closure touches is never canceled to make room for another, unless a recalled boat
  needs its berth. Once its briefing has begun, it isn't asked to give way either, and it loses a berth
  to a recall only if no trip that's yet to be briefed could give one up. Otherwise, whoever booked first
  has the first claim on it.
- Boats make room only for a trip that would otherwise be canceled or on hold, and only at the time
  that it was promised. If not all can be spared, the same order applies: parties that are being
  briefed, and then whoever booked first. A party that has given way, even during its briefing, has no
  claim on a berth that's freed for another trip.
- "No other trip has to move" is measured from the plan in which no boat makes room. The one exception
  is a trip that gave way into the lost trip's time: it goes back to its own, if there's room for both.
- A trip that the storm hit never loses more minutes to spare one that it missed. If it has been planned
  into the time of a trip that lost its berth to a recall, it keeps that time, and that trip stays lost.
- A recalled boat may land later to spare a trip, if landing sooner wouldn't do and the four conditions
  in README.md hold. It never lands after the last boat would have, or after it was last due.
- A berth that boats free goes to the trip that they spare, even if it would have given another boat a
  minimum that it had lost anyway.
- Boats that make room come in no sooner than they need to. They keep their order as far as minimums
  allow, but one that provides nothing anyway comes in early before one that would lose minutes.
- A closure includes its `from` and not its `until`, so a boat may be due back as it begins, or launch
  as it ends, after a briefing during it. A trip has to be due back at least a minute before dusk.
- A `from` or an `until` in the past means now. An `until` at or before a coming closure's start calls
  it off. A closure that has ended can't be changed, and closures that overlap are ended one by one.
- A boat has left as soon as the clock shows its launch time. If the manager calls during that minute,
  "now" is the next one, so the boat is recalled and not held back.
- Recalled boats first choose landings in the order that they were due: the last free one before the
  closure, or else the first after. They trade only to save a minimum or a trip, and a boat never loses
  its minimum by a trade. The trips that are short are tried in the order that they were booked.
- With short warning, the first boat may stay out until the closure begins, though calling it sooner
  would clear the lake sooner.
- A boat that was never recalled, and that no closure catches, is never called in early, even if a recalled
  boat or a waiting trip needs its landing.
- A boat that was recalled earlier, and hasn't landed, makes room like any other, even if its closure has
  been called off. Its recall minutes count from the change.
- Boats that are already due in before a second, sooner closure may trade landings or make room, but aren't
  otherwise timed afresh.
- A change that closes the lake no sooner for any boat may still bring in a boat that's due after the
  closure begins, if an earlier landing has come free. But if that would move any boat into a berth that a
  trip that the storm missed needs, confirmed or on hold, they all keep their landings.
- A closure belongs to one day. One with no `until` lasts to the end of that day, and the next day's
  trips launch unless the manager closes that day too.
- A trip on hold is planned again only when the manager adds or changes a closure. It isn't offered a
  time that another customer gives up.
- A trip on hold that the storm turns out to miss gets its promised time back, unless a confirmed trip,
  a recalled boat or a hold that was booked earlier has it, or dusk is now too early for it. It then
  chooses another time that its customer accepts ahead of the trips that a closure touches.
- A trip that the storm missed doesn't give way to one that it hit if that costs a missed trip on hold its
  place. It still does if the hold is only made shorter or later, within its customer's limits.
- A trip on hold doesn't keep bookings or offers out of the time that it was promised. An accepted offer
  is an ordinary booking, so it stays even if it's in a hold's way when the closure is called off.
- A short closure still ends the trips that it catches on the water. A recalled party goes out again
  only by booking, or by accepting an offer.
- The service takes it that the dock follows the running order. Nobody reports launches, late returns
  or no-shows, and a trip that's over stays `confirmed`.
- Free times are public, so anyone can tell when the dock is busy, but not who has booked or on what
  terms. A refusal also shows that a day has reached its 500 trips.
- Customers aren't sent messages. They read their trips, and the manager gets the list of changes.
- Rain checks can be spent at once, on any day, and never expire.
- A briefing has begun as soon as the clock shows its time, wherever these notes speak of one. A trip can
  still be booked for a briefing in that minute, and then can't be canceled. If a storm puts a party on hold
  or delays it during its briefing, it gets a new briefing, and its number may change until that one begins.
- Boat numbers in the running order may change until a party's briefing begins. After that they change
  only if a smaller fleet lacks the number of a party that has been briefed, even one that's out. A party
  that still has its boat keeps its number if the fleet has it. A smaller fleet loses its highest numbers.
- Once a day has a booking, even a canceled one, only its `boats` and `dusk` can be corrected, and only
  until the clock shows the old dusk or the new one. A day's hours can't span a change of the clocks.
- A correction is refused if a confirmed or recalled trip, or an open offer, would have no boat or wouldn't
  be due back before dusk. Trips that are over count, since the new values are for the whole day.
  Canceled trips, trips on hold and lapsed offers never stand in its way.
- A trip on hold expires once a briefing that began now would be too late for its `max_delay`, or for its
  minimum before dusk. A correction that makes that so cancels it at once, and a later dusk doesn't bring
  it back. Until then it stays on hold, even if its promised time is past the new dusk.
- A day has at most 200 boats, 20 berths and 500 trips. An open offer counts, as does a trip that's on
  hold or over, but not one that's canceled, by its customer or by a storm. Each dock job takes 1 to 120
  minutes.
- A customer has at most 20 bookings on a day, counting canceled ones and open offers. So someone who
  loses 20 trips gets no offer, and someone who loses 15 gets five.
- A canceled trip keeps its id, its rain check and its place in its customer's list, which goes by date
  and then by the order of booking.
- Lost time is shared in steps of 5% of a trip, or of 10%, 25% or 50% when over 75, 150 or 250 trips
  may move. What's left over is then handed back to the minute.
- A trip qualifies for an offer if a storm canceled it, its hold expired, or it has left and has minutes
  credited. One that its customer canceled doesn't, even while it was on hold, and nor does one that was
  canceled before offers existed. Asking to cancel a trip that a storm has canceled changes nothing.
- A trip gets one offer, on its own day. One that's declined or lapses counts, and one that's withdrawn
  doesn't. A make-up trip that a storm takes qualifies in its own right.
- An offer is open until the clock shows its `answer_by`. If the clock is set back, it's open again,
  unless the day has since had a booking, a round, a correction or a change to its closures.
- Any closure that's added or changed withdraws all of the day's open offers, even if it touches none of
  them or its `until` stays the same. Their trips are listed in `changed`. One that's refused doesn't.
