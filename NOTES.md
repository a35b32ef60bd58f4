# Notes

## Open questions about the spec
1. **May a better home push a live one out of its slot?** The spec only says who gets a *freed* slot. Here a live home keeps its slot for as long as it's eligible.
2. **Which home is "best"?** Here it's the highest `priority`, then for sale before under offer, then the highest price, then the name of the listing's file.
3. **What do portals speak?** The spec names none, so README.md defines one small HTTP interface. A real portal needs an adapter, or a change to src/api.stet.
4. **What if a portal refuses a change to a live home?** Here the home is withdrawn from that portal, since it would otherwise keep an old price, or an address that's now hidden.
5. **Does a withdrawal that failed hold up other work?** Here it doesn't, or one bad advert could freeze a whole portal. It's tried again within 10 seconds, and is first in line each time.

## Rules that must always hold
1. A portal never holds more of our homes than we have slots. A publication counts from the moment that it may have been sent, even if the answer is lost or the worker is killed.
2. A home goes live only after the portal has accepted every photo in its advert, and at least as many as the portal requires.
3. A hidden street address is never sent.
4. Withdrawals go ahead of all other waiting work, and a sold home doesn't stay on a portal or come back to it.
5. A freed slot goes to the best eligible home.
6. Once edits and failures stop, each portal shows what the listings say, and agents are told that a home is live only if the portal confirmed it.

## Other rules
