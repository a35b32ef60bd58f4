# Notes

## Open questions about the spec
None.

## Rules that must always hold
1. A portal never holds more of our homes than we have slots. A publication counts from the moment that it may have been sent, even if the answer is lost or the worker is killed.
2. A home goes live only after the portal has accepted every photo in its advert, and at least as many as the portal requires.
3. A hidden street address is never sent, in a field, a text or a tour link. Nor are its house number and road, whichever comes first and whatever stands before them in the street. The only exceptions are the [known limits](README.md#known-limits) in README.md.
4. Withdrawals go ahead of all other waiting work, and each gets its turn, however others fail. A sold home doesn't stay on a portal or come back to it.
5. A freed slot goes to the best eligible home. One that a swap freed first waits while its newcomer is being edited.
6. Once edits and failures stop, each portal shows what the listings say, with no old price or link, unless a mistake leaves that home as it is. Agents are told that a home is live only if the portal confirmed it.
7. Only a home that's for sale or under offer is ever sent to a portal, however its listing was saved.
8. A home whose status can't be read is withdrawn when its grace ends, however often the worker restarts.
9. `sync` never exits with 0 while a mistake in a listing keeps a portal out of date.
10. Taking down a street that's now hidden never waits for a photo, or for another field to be corrected. Nor does it wait for an advert that has failed, or for an unconfirmed call.
11. No home is withdrawn for another before its stay is over, or before the newcomer's photos are accepted.
12. One newcomer costs at most one home its slot, even when calls fail, the worker restarts or its file is caught half saved. Once edits stop, swapping stops: homes never take turns in a slot.
13. A tour link that reaches a portal is exactly the one that the agent wrote.
14. At most one worker acts for an agency.
15. A mistake that's saved during a call that succeeds costs no home its slot, apart from rules 8 and 10.

## Other rules

### Listings
- Listings are looked at every second, and a replaced photo is noticed within about ten. Edits are acted on after 2 quiet seconds, or after 30 if they don't stop, and a photo's file that's still growing counts as being edited. A sale doesn't wait.
- A listing is UTF-8, and means the same with a byte order mark as without one.
- Deleting a listing's file withdraws the home, and renaming it makes a new one. If listings/ itself goes missing, a running worker withdraws nothing for that, though a grace or a stay that has begun still runs out.
- A listing with a mistake, an unknown field or a missing photo sends nothing. It stays where it's confirmed as live, except as README.md says, and is withdrawn where it's unconfirmed, or its last change was refused and hasn't been taken back. Even a home's first advert is waited for, if it's under way.
- Grace is counted by the machine's date. Setting that forward shortens it, and setting it back starts it again at worst. A file that can't be opened counts as unreadable, and one that's briefly missing doesn't end the count.
- If a sale's withdrawal is still waiting when its status becomes unreadable and the worker restarts, the home is left until its grace ends.

### Photos
- A file that isn't a whole JPEG or PNG counts as a refused photo. But where a home that's confirmed as live has too few photos only because of such files, they count as missing: the home is left as it is, with its rank, and `sync` names it. `status` shows that once a worker has tried the files. `sync` doesn't name a home that isn't live and has too few whole photos, and exits with 0.
- All photos lose their metadata, apart from color profiles, pixel density and a JPEG's orientation.
- A change to a live home waits for its new photos, unless it hides a street that the portal may be showing.

### Slots and refusals
- A home that stops meeting a portal's terms is withdrawn. If `slots` is lowered, the worst live homes are withdrawn, and one whose listing can't be read counts as the worst.
- If a portal refuses a change to a live home, the home is withdrawn from it, since it would otherwise keep an old price, or an address that's now hidden.
- A refused advert isn't sent again until it changes. A refused photo is left out until its file changes, and the home still goes live if it has enough others. Both are forgotten once a worker sees the home off the market.

### Swaps
- A stay is counted by the machine's date, so setting that forward shortens it, and setting it back lengthens it. Its start is recorded even without `min_stay_seconds`.
- A swap can't be called off once its withdrawal may have reached the portal. That home is paired before any other, whoever's stay ends meanwhile, and counts as gone if its pair doesn't stand. A withdrawal that had no effect commits it to nothing.
- A freed slot waits for any edit to its newcomer, even a sale or a lower priority. A worker that starts during a swap gives its newcomer 2 quiet seconds first.
- Homes that are over a lowered limit when a swap's withdrawal starts still go, so that none of them inherits the newcomer's slot.
- No pair is ready while a home that has had its stay is being edited and its file is unreadable or missing, since it may be half saved, and be the one to go.

### Calls
- One of a portal's four calls at a time is kept for withdrawals. An advert that takes a street down may use it too, if uploads are in its way.
- A withdrawal that failed doesn't block other work between its tries. It's tried again every 10 seconds or so, ahead of all but the withdrawals that haven't been tried or have been due for longer. That goes for one that paused the portal too. After a restart, the one that was tried longest ago goes first.
- A withdrawal doesn't wait out an unconfirmed call. It's sent at once, and repeated after `late_seconds`.
- A call times out after 20 seconds, and an upload after 2 minutes. A failed upload or publication is tried again for ever, at most 5 minutes apart, and its home keeps its turn for the slot meanwhile, even if that leaves a paid slot empty. A failed upload doesn't delay an advert that can do without it.
- A portal that's down is tried every 10 seconds or so, or when its Retry-After says, up to a day.

### Hidden addresses
- An advert that takes a street down gets one try, which doesn't wait for an earlier advert's retry. It has failed if it's turned down or unconfirmed, or if the last reading of its file stops it from being sent. The withdrawal then stands through restarts, unless `is_hidden` is read as false. A call that's still under way is waited for.
- Once a worker has read `is_hidden` as true, that stands until it's read as false, through later mistakes and restarts.
- An advert in an older record is taken to show its street, until a worker starts while the listing is hidden and gives that very advert.
- Portals never see the names of files.
- Some innocent homes are held back: a county that's typed in the street can't be named, and `bedroom 2, the view` mentions `2 The Green`.
- A tour link's `https://` is in lower case. Its spaces, line breaks and control characters are Unicode's, so a no-break space is a mistake. Invisible formatting marks, such as a zero-width joiner or space, are sent as they are. A link that breaks the file's JSON, such as with a bare line break, is reported as broken JSON, without the field's name.
- All of a link is searched for a hidden address, including its host. So a street that ends with `, UK` holds back a home whose link is at a `.uk` site.

### The commands
- `sync` names mistakes even if its time runs out. A home that's kept off because it mentions its hidden address, misses a portal's terms or was refused isn't a mistake.
- `status` and `queue` read the listings as they are now, and the worker's record as it was up to a second ago. They say what a worker that started now would do, apart from two of README.md's limits, so they take a call that's under way to be unconfirmed.
- The worker won't start if a portal that still holds homes is missing from portals.json. Set its `slots` to 0 first.
- The worker exits if it can't save its state.
- A worker that loses its lock exits even if no other has started, and leaves the calls that were under way unconfirmed. While the disk can't say whether the lock is in place, no call starts.
