# Notes

## Open questions about the spec
- **What if a storm recalls a boat before its customer's minimum?** The lake has to be cleared, and
  a trip may never be shortened below its minimum. So the boat comes in, the trip counts as not
  provided at all, and every paid minute is credited. A recalled trip isn't relaunched.
- **Who takes the money?** The spec names no prices, so the service counts only minutes, and takes
  a booking's minutes as paid. Whoever bills customers has to charge for a booking even if it's
  canceled, since canceling earns a rain check.
- **Is a future trip "provided"?** Yes. Minutes that are still promised count as provided until
  they're lost, so that the sum holds at every moment.

## Rules that must always hold
1. No boat is launched while the lake is closed.
2. Every trip is planned to end before dusk.
3. My trip is never shorter, or later, than I said I'd accept. Otherwise it's canceled.
4. The minutes I paid for always equal the minutes provided plus the minutes credited.
5. My credit is never taken back, and no minute of it is spent twice.
6. The plan never gives one boat to two trips at once, or puts more boats at the dock than fit.
7. No other customer can see or change my trips, and only a manager can close or reopen the lake.
