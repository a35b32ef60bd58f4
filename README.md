# Property listing publisher

This program keeps an estate agency's homes current on the property portals where it advertises. Agents edit one file for each home, and the publisher works out what each portal needs. It uploads photos first, gives each portal's paid slots to the best eligible homes, and withdraws a home as soon as it's sold.

Its main promises are proved, though they rely on some jobs that are only tested. [What's proved](#whats-proved) has the full account.

| This is proved | This is only tested |
|-|-|
| No advert is sent without a slot in the publisher's record, which never grows past the portal's limit. | That record survives a crash. |
| No advert is sent until its photos are recorded as accepted. | A changed photo or listing is noticed. |
| A planned withdrawal starts before its portal's other waiting work, unless it's between tries. | A sale interrupts the calls that are under way. |
| A hidden address is left out of an advert's fields. | Mentions of it in the text or the link are found. [Some get through](#known-limits). |

## Try it

This takes a home from an empty folder to a stand-in portal on your own machine. It needs Python 3, and port 8099 has to be free. First build the publisher, from the top of this project. To install it elsewhere, ship the whole of out/.

```sh
stet release -o out/publisher
export PATH="$PWD/out:$PATH"
```

Go to an empty folder, and start the stand-in, which says yes to every call.

```sh
cat > portal.py <<'END'
from http.server import BaseHTTPRequestHandler, HTTPServer

class Portal(BaseHTTPRequestHandler):
    def do_PUT(self):
        self.rfile.read(int(self.headers.get("Content-Length", 0)))
        self.send_response(204)
        self.end_headers()

    do_DELETE = do_PUT

HTTPServer(("127.0.0.1", 8099), Portal).serve_forever()
END
python3 portal.py 2> portal.log &
```

Make an agency with that portal, one home and a photo of one pixel.

```sh
mkdir -p agency/listings agency/photos
cat > agency/portals.json <<'END'
{"portals": [{"name": "north", "url": "http://127.0.0.1:8099", "slots": 20}]}
END
cat > agency/listings/barn.json <<'END'
{
  "status": "for_sale",
  "title": "Converted barn",
  "price": 250000,
  "address": {"street": "12 Mill Lane", "town": "Ely", "is_hidden": true},
  "photos": ["front.png"]
}
END
base64 -d > agency/photos/front.png <<'END'
iVBORw0KGgoAAAANSUhEUgAAAAEAAAABCAAAAAA6fptVAAAACklEQVR4nGNoAAAAggCBd81ytgAAAABJRU5ErkJggg==
END
```

Publish the home, and ask where it stands.

```sh
publisher sync agency
publisher status agency
```

`sync` logs that the portal confirmed the advert, and `status` prints this:

```text
north: 1 of 20 slots taken

barn  north  live at 250,000
```

portal.log shows that the photo went before the advert. If you change the barn's `status` to `sold` and run `sync` again, it's withdrawn. When you're done, stop the stand-in.

```sh
kill $!
```

## The commands

For everyday use, leave `publisher run` running, under something that restarts it. A running `run` or `sync` is called a *worker*.

    publisher run agency            # keeps the portals current, until it's stopped
    publisher sync agency           # brings them up to date and exits (--within 10m)
    publisher status agency         # shows where each home is live, or why it isn't
    publisher status agency barn    # the same for one home
    publisher queue agency north    # lists the homes that are waiting for that portal's slots

If any listing, live or not, has a mistake or a missing photo, `sync` finishes its other work, and then names each such home and its reason on standard error. A home that's read as off the market doesn't count. `sync` doesn't wait for a grace to end.

The exit code is 1 if `sync` named a home or left work undone, or if `status` finds no such home or `queue` no such portal, 2 for a wrong command line, portals.json or token, and 3 if the folder can't be used or another worker has it.

## The agency's folder

| Path | What it has |
|-|-|
| listings/HOME.json | One home, which agents edit at any time |
| photos/ | The JPEG and PNG files that listings name, in subfolders if you like |
| portals.json | The portals, read when the worker starts |
| tokens/PORTAL | That portal's bearer token, if it needs one, also read at the start |
| state/ | The worker's record of what each portal holds. Don't delete it |

### The portals

portals.json gives each portal's name, its URL and the number of slots that the agency pays for.

```json
{"portals": [
  {"name": "north", "url": "https://north.example/v1", "slots": 20, "min_photos": 2},
  {"name": "south", "url": "https://south.example", "slots": 5, "needs_street": true}
]}
```

| Optional field | Default | Meaning |
|-|-|-|
| `min_photos`, `max_photos` | 1, no limit | Photos beyond the maximum are left out |
| `min_price` | 0 | It takes no cheaper home |
| `max_description` | no limit | In characters |
| `needs_street` | false | It takes no home whose address is hidden |
| `takes_under_offer` | true | It takes homes that are under offer |
| `late_seconds` | 60 | How long a call that got no clear answer may still take effect there |
| `grace_seconds` | 900 | How long a live home stays up while its `status` or `is_hidden` can't be read. 0 gives no grace |
| `min_stay_seconds` | none | How long a home keeps its slot before a better one may replace it. Without it, nobody is replaced |

### A listing

This is listings/barn.json, with every field that a listing can have.

```json
{
  "status": "for_sale",
  "title": "Converted barn",
  "description": "Oak beams and an acre of garden.",
  "price": 250000,
  "bedrooms": 3,
  "address": {"street": "12 Mill Lane", "town": "Ely", "postcode": "CB7 4AA", "is_hidden": true},
  "photos": ["barn/front.jpg", "barn/kitchen.jpg"],
  "tour": "https://video.example/watch?v=Qx7-aB3&t=5",
  "priority": 1
}
```

`status` is `for_sale`, `under_offer`, `sold`, `withdrawn` or `draft`, and only the first two are advertised. `description`, `bedrooms`, `postcode`, `photos`, `tour` and `priority` (0) may be left out. A free slot goes to the highest priority, then to a home that isn't under offer, then to the highest price. A tie goes to the first by the name of its file, byte by byte and without `.json`.

`tour` is one link to a video, or `null`. It starts with `https://`, has something after that, and has no spaces, line breaks or other control characters. Anything else is a mistake. It goes to every portal just as it's written, and the worker never visits it. Adding, changing or removing it is an edit like a change of price. It plays no part in a home's rank, and doesn't count toward `max_description`.

## Warnings

**Don't restore an older record,** such as state/ from a backup, or from a copy that was made while a worker was busy. It doesn't know what has been sent since, so a sold home or a hidden street could stay up, and a portal could go over its limit. Stop the worker before you copy or replace the folder, and keep the latest state/.

**Don't point a portal's `url` at a different portal.** The record goes with the name, so `status` would call homes live that the new portal has never had, and sold ones would stay up at the old one. Empty the old portal by setting its `slots` to 0, and give the new one its own name.

**Don't set `--within` below a portal's `late_seconds`.** Each run starts that time again, so after an unconfirmed call, no such `sync` would ever finish.

**Check a hidden home's video yourself.** Only the link's own text is searched, and the video, its title or its page may show the address.

**Don't name a hidden home's file after its address.** A portal knows each home by a hash of that name, so it could confirm a guess such as `12-mill-lane`.

Two more apply where a better home may [replace a live one](#replacing-a-home).

**Deal with a portal's reason before making any other edit to a home that it refused.** Any edit that changes a refused advert, even its price or link, makes the home a newcomer again. A portal only judges an advert once there's a slot for it, so each such edit can cost a live home its slot.

**A portal may treat a returning home as a new listing.** A replaced home's advert is deleted, so it may come back without its history or enquiries, or be charged for again.

## What a portal has to do

A portal has to take these HTTP calls. One that doesn't needs an adapter.

| Call | Meaning |
|-|-|
| `PUT /listings/REF/photos/ID` | Keeps this picture for the listing. It takes no slot |
| `PUT /listings/REF` | Shows or replaces the advert: `{"details": {"status", "title", "description", "price", "bedrooms", "street", "town", "postcode", "tour"}, "photos": [ID, …]}`, less any field that's absent or hidden |
| `DELETE /listings/REF` | Takes the advert down. It answers 204 or 410 even if there's none, since a 404 confirms nothing |

200, 201 and 204 mean that it's done. 400, 413, 415 and 422 refuse the photo or advert, and may give a `{"reason": "…"}` for agents to see. 401, 429, a 503 with Retry-After or a failed connection pause all calls to the portal. Any other 4xx but 408 and 499 had no effect, and is tried again. Anything else, or no answer, is *unconfirmed*.

The slot limit holds as long as the portal keeps to `late_seconds`, and nobody else fills the agency's slots there.

## The finer rules

NOTES.md has the rules that must always hold, and some smaller ones that aren't given here.

### Mistakes in a listing

A live home whose listing has a mistake or a missing photo is left as it is, and so is one that has too few photos only because some files aren't whole pictures. But a home is withdrawn once its `status` or its `is_hidden` has been unreadable for the portal's `grace_seconds`. That's counted from when a worker first saw the trouble, through further bad saves, restarts and separate runs of `sync`, until a worker reads both fields again.

If such a mistake is saved while the home's advert is being sent, the call finishes first. The home is left with the new advert if that's accepted, and with the old one if the call had no effect. It's withdrawn if the advert is refused or ends unconfirmed. A sale, a street that's now hidden and the end of a grace don't wait for the call.

### Hiding a live home's address

Once a listing is JSON and its `is_hidden` is true, any advert that was sent with the street goes, confirmed or not, after the usual quiet seconds and with no grace. If the new advert needs no upload, it's sent. Otherwise, or if the listing has a mistake or a missing photo, the home is withdrawn, and then competes for a slot like any other. It's also withdrawn if that advert fails, or would have to wait out an unconfirmed call, but not for a pause of the whole portal.

### Mentions

A home whose address is hidden is kept off every portal if its title, description, town or tour link *mentions* the address. That means having one of these phrases:

1. The whole street, even if that's just the town's name.
2. The postcode, with or without one gap anywhere in it, even if it's all digits.
3. Any part of the street, unless it's just a number or the town's name. Plain commas (`,`) and line breaks divide the parts. If two words are left, a part also counts without its opening number, or without any numbers. So does that opening number with the next word or two. For example, `Mill Lane` and `12 Mill` both mention `12 Mill Lane`, but `mill` or `12` alone doesn't.
4. Any part that runs across a line break. So `12 Mill` mentions a street that has `12` on one line and `Mill Lane` on the next.
5. A number and the words after it, which count as a part of their own, as `12 Mill Lane` does in `Rose Cottage 12 Mill Lane`. That holds even if the number is joined on, as in `No12`, or they're also the town, as in `29 Palms`.
6. A number together with the town that follows it. So `12 Ely` mentions `Rose Cottage, 12, Ely`.
7. A number that ends a part, together with the word before it, unless the two are just the town, as in `Dublin 4`. So `Roma 12` mentions `Villa Rosa Via Roma 12`, `Via Roma, 12`, `Via Roma 12-14` and `Via Roma 12/A`, even in the town of Roma. For this rule and the next, `，`, `、` and `،` end a part too.
8. In a script without spaces, any number together with the two characters before it. So `建国路88号` mentions `朝阳区建国路88号`.

A phrase counts as whole words, in any case and with any accents, punctuation or spacing. So `Kings Road` mentions `King's Road`, and `sea view` mentions a house called `Seaview`. In a script such as Chinese or Thai, it counts anywhere in a sentence. Spacing only matters between two digits, and in a phrase with under three letters: `1.2 acre` doesn't mention `12 Acre Lane`, nor does `1st` mention `1 St John's Road`.

A link is also read with its `%XX` escapes decoded, and with a new word wherever a capital follows a small letter, as in `MillLaneTour`. A number and a road of five letters or more, or one in a script without spaces, count even inside a longer word, as in `12milllanetour` or `viaroma12tour`.

### Replacing a home

On a portal that has `min_stay_seconds`, a better home can take a live one's slot. A home's stay counts by the date from when the portal first confirmed it in its present slot, through edits and restarts. One whose record is from before stays were kept has had its stay.

A *waiting* home is eligible and has no slot. The best take the free slots, including those of homes that are due to be withdrawn anyway. The best of the rest is paired with the worst home that has had its stay, the second best with the second worst, and so on, leaving out any home that's left as it is for a mistake or its photos. A pair's waiting home is its *newcomer*. The pair stands only if the newcomer has a higher priority, or has the same and is for sale while the other is under offer. Price or name alone replaces nobody.

The newcomer's photos go up first, and the live home is kept current meanwhile. It's withdrawn once the newcomer needs no upload, neither listing is being edited, and the same is true of every earlier pair. If the pair stops standing before that, it stays. The freed slot waits while its newcomer is being edited, for the usual quiet seconds, and then goes to the best eligible home. If the newcomer is still ineligible then, mending it later makes it a newcomer again, which can cost another home its slot. The replaced home waits like any other, with a new stay if it returns. `run` acts when a stay ends. `sync` finishes the swaps that are due, and doesn't wait for a stay.

In `status`, the live home has `to make way for flat`, and then `to be withdrawn, because flat takes its slot`. The newcomer has `to replace barn` once its photos are up. `queue` lists the waiting homes, best first, and prints nothing if there are none:

```text
1. flat: takes a free slot
2. loft: replaces barn
3. lodge: waits for a stay to end
4. shed: waits
```

Here lodge would be in a pair if every home in a slot had had its stay.

### One worker at a time

Only one worker acts for an agency. If the folder is moved or replaced by a copy, or state/lock is deleted, a running worker starts no more calls and leaves the record alone. Within about a second it says why and exits with 3, and the next worker carries on.

## Known limits

### Mentions that get through

The check for [mentions](#mentions) doesn't catch a misspelling, a paraphrase, `Mill Ln` without its number, or a house number in a picture. It misses a one-word road unless its whole number is right beside it, so `On Broadway` and `12 Broadway` both get through for `12-14 Broadway`, and `Mühlstraße Nr. 5` does for `Mühlstraße 5`. So does a word that's added, dropped, joined on or spelled another way, as in `Via Roma 12` for `Via Roma n. 12`, `12 Main Street` for `12 N Main Street`, `בהרצל 12` for `הרצל 12`, `Muehlstrasse 5` or `12&nbsp;Mill&nbsp;Lane`.

Even word for word, it misses `Rose Cottage` for `Rose Cottage 12 Mill Lane`, `Via Roma` for `Villa Rosa Via Roma 12`, `Mill Lane` for `12 Mill Lane Ely`, `rue de la Paix` for `12 bis rue de la Paix`, `Via Roma 12` for `Via Roma 12 Como`, whose number doesn't end a part, and a number that isn't in digits, such as `八十八号`. So put a plain comma (`,`) after a house's name, and after the road and number if more follows them, and keep the postcode in its own field.

In a link, `milllanetour` and `2027MillLane` get through. So do a postcode inside a longer word, such as `tourcb74aa`, and an address in any other encoding, such as an `xn--` host.

### Other limits

These can leave a hidden street up, besides the mentions that aren't caught:
- An advert that takes a street down waits behind better homes' changes, and for up to 30 seconds while its home's edits go on or a photo is still being copied.
- A pause of the whole portal holds it up too, as it does a sale, even if only an upload asked for that.
- An advert that was under way can land after its home's withdrawal, and then shows until `late_seconds` have passed.
- If a hidden street was misspelled, so that a mention got through, correcting it in a save that has a mistake leaves that advert up.

These can cost a home its slot:
- A file that an editor briefly renames away counts as deleted if a worker, or any `sync`, starts just then, or if that's 30 seconds into a run of edits or a photo's copy. A half-saved file gets no quiet seconds at those times either, except that a swap's newcomer does at a start.
- A waiting home that's half saved as a slot comes free is passed over, unless its own swap has begun.
- An empty listings/, as when a share isn't mounted, withdraws every home. Renaming barn.json to barn.JSON withdraws barn without a word.
- A listing or photo that's a symbolic link out of its folder can't be read, so such a listing's home is withdrawn when its grace ends.
- A copy such as `barn - Copy.json` is a second home, which takes a slot and stays up when barn is sold.
- Ordinary words can mention a hidden address, as `Buy or rent` does `12 Main Street, Portland, OR`. So can its own town, as `Bad Homburg` does `Mühlstraße 5, 61348 Bad Homburg`.
- Stopping the worker while it takes a street down gets that home withdrawn.
- A home can be replaced for nothing, if another that was due a free slot is then refused. It can also be replaced while listings/ is missing, or by a newcomer whose advert keeps failing, and its slot then stands empty.

These concern photos:
- One new photo that keeps failing holds up a live home's new price or status, though not its sale.
- A photo that's replaced by one with the same size and time isn't sent, and `sync` exits with 0.
- A name such as `./a.png` is a mistake, and its message names neither the photo nor the field.
- A video that's listed among the photos is read whole for each portal, which can take a lot of memory.

In two cases, `status` and `queue` take a home to be due for withdrawal, though the next worker will leave it up. In both, its listing has gone back to the live advert while no worker was running:
- Its address is hidden, an older record didn't say so, and a change to its advert had failed.
- A change had been refused, and it now has too few photos only because `min_photos` was raised and some files aren't whole.

## What's proved

The *record* is what the worker knows of a portal, which it keeps in state/. The *plan* is what it means to do there, given that record and its latest reading of each listing. Here a home is *live* only if the portal accepted its advert, and no later advert or withdrawal is under way or unconfirmed.

The rules below all rely on these jobs, which are only tested:
- Noticing that a listing or a photo has changed, and telling a changed advert from the one before.
- Telling a good listing from one with a mistake, and finding the photos that it names.
- Reading the clock, and coming back to make each call that's planned.
- That the saved record survives a crash, and that a restarted worker carries on from all of it.

### One worker

**Proved:**
- Each call, and each save of the record, comes after a check that state/lock is still the file that the worker locked. The lock can still be lost while that call or save is under way.

**Only tested:**
- A worker takes the lock, notices that the folder has moved, and then exits with 3.

### Slots

**Proved:**
- The record of a portal's taken slots never grows past its limit, and no advert can be sent without first taking a slot in it.
- A slot is freed only if the home's one publication had no effect, or the portal confirms a withdrawal that began after any unconfirmed call's `late_seconds` were up.
- Before an advert or a withdrawal is sent, the record has been saved with the home's slot marked as unconfirmed. Later saves keep the mark while the call is under way.
- After an unconfirmed advert or withdrawal, no advert or photo starts for that home until `late_seconds` have passed. A home never has another call under way beside an advert or a withdrawal.
- Only a 200, 201 or 204, or a 410 to a withdrawal, confirms a call. A call is taken to have had no effect only if it wasn't sent, or got a 503 or a 4xx other than 408 and 499.

**Only tested:**
- A restart starts an unconfirmed call's `late_seconds` again.
- Each answer that had no effect leads to the right refusal, pause or retry, and a 503 is such an answer only with its Retry-After.

### Who gets a slot

**Proved:**
- A home is *eligible* if it's on the market, meets the portal's terms and hasn't had that same advert refused. It isn't eligible while its listing has a mistake or a missing photo, is caught half saved, or gives away its hidden address.
- Free slots are offered to the best eligible homes, by the ranking above. No eligible home is passed over, and no free slot is held back, except that a swap's newcomer is offered none while it's being edited, and a slot that's empty or given up is left for it.
- An eligible home keeps the slot that it has, unless the limit was lowered, it's replaced, or it has to be withdrawn to hide its street.
- A live home that has too few photos only because some aren't whole is left as it is, with the same exceptions, though only a swap that has already begun can replace it. So is one whose listing has a mistake, until any grace ends. That goes for a home whose advert is under way too, but not for one whose last change was refused.
- Unless its file is being edited, an eligible home that keeps or is offered a slot is live, or its missing photos or its advert are planned.
- Whenever the worker picks calls, it starts all that can start. Adverts go before uploads, and each kind goes best home first.

**Only tested:**
- A newcomer is recorded when its swap begins, and forgotten when that's over.
- A worker notices that a refused change was taken back, and finds and records that a photo isn't whole.
- A pause after a failure lasts as long as it should.
- A plan that's used again between photos still offers the same slots.

### Swaps

**Proved:**
- Without `min_stay_seconds`, no swap is planned.
- A swap begins only once the home's recorded stay is over, and while neither listing is being edited. The newcomer has a higher priority, or the same and a better status, and all its photos are recorded as accepted.
- A stay begins with the portal's first yes in that slot, and nothing moves it.
- In any one plan, no two homes make way for the same newcomer. A swap's withdrawal marks the slot as given up, and an unconfirmed answer leaves the mark.
- A newcomer outranks the home that it replaces, which can't replace it back unless a listing changes.
- The queue has just the waiting homes, best first. In it, no two newcomers replace the same home, and a home that's due a free slot replaces nobody.

**Only tested:**
- The right date is recorded for the start of a stay.
- Only swaps mark a slot as given up.
- A newcomer costs just one home its slot, through failures, saves and restarts, and swapping comes to an end.
- The worker makes just the swaps in the queue. It replaces the worst home first, and waits for earlier pairs.
- `queue` prints the right words.

### Photos

**Proved:**
- No advert can be sent until each of its photos is recorded as accepted, and there are as many as the portal requires. The request has just that advert's details and photos.
- A photo is recorded as accepted only when the upload of that photo, for that home, was confirmed.

**Only tested:**
- Each portal's record is paired with its own URL.
- The photos that a portal may have dropped are forgotten.

### Sales and withdrawals

**Proved:**
- A listing that's JSON in UTF-8, and whose one status is `sold`, `withdrawn` or `draft`, is read as off the market, whatever else is wrong with it. No advert is sent with a status other than `for_sale` or `under_offer`.
- While a home is read as off the market or as giving away its hidden address, or its file has stayed away, the plan withdraws it and has no advert or photo for it. A later typing mistake doesn't undo either reading, unless the worker restarts.
- A home whose `status` or `is_hidden` can't be read is planned for withdrawal once `grace_seconds` have passed, and at least two seconds if it's being edited. The count begins when a worker first records the trouble. Nothing puts it off, and only reading both fields or freeing the slot ends it.
- No upload or advert starts on a portal while a planned withdrawal is waiting, unless that has been tried and is between tries. Of the withdrawals that can start, the one that has been due for longest goes first.
- However a withdrawal fails, it goes behind those that were due already.
- A withdrawal that failed is due again within ten seconds. One that has to be repeated after an unconfirmed call is due when that call's `late_seconds` are up. Either still waits while the whole portal is paused, which can last a day.
- A withdrawal, or an advert that takes a street down, doesn't wait for other homes' uploads if one of the portal's four calls is free.

**Only tested:**
- The calls that are under way for a home are interrupted when it has to go.
- The start of a grace is saved at once.
- Failing withdrawals keep taking turns through restarts.
- Uploads always leave one of a portal's four calls free.

### Hidden addresses

**Proved:**
- An advert made from a listing with a hidden address has no `street` or `postcode` field. An advert is sent only if a last reading of the listing's file gave the same details.
- If the title, description, town or link of a listing with no mistake is found to mention its hidden address, the home is read as giving it away.
- The record counts a street as shown from the moment that its advert may be sent. Once the address is hidden and the edits have settled, the plan withdraws the home or sends an advert without the street, unless that advert is already live. It never plans an upload first, or leaves the home as it is for a mistake.
- That advert is given up on if it fails or is unconfirmed, or a check finds that it would have to wait out an unconfirmed call. It isn't planned again until the home has been withdrawn, or `is_hidden` is read as false.
- In a listing that's JSON, `status` and `is_hidden` are each read whatever is wrong with the other fields.

**Only tested:**
- Mentions are found. Some [get through](#mentions-that-get-through), even word for word.
- Photos lose their metadata.
- The check for an advert that would have to wait is made at each look at the listings.
- A home's own uploads are interrupted to hide its street.

### Tours

**Proved:**
- An advert's link is exactly the one in a last reading of the listing's file, and it has none if that has none.

**Only tested:**
- Just the right texts count as links.
- A link that's changed or removed leaves the portals.
- A home with no tour isn't sent again, even if its record is from before there were tours.

### What agents see

**Proved:**
- `status` calls a home live only if the record says that it is.
- `sync` reports success only if the listings, as it last read them, call for no upload, advert or withdrawal, none has a mistake or a missing photo, and no live home is waiting for whole photos.

**Only tested:**
- `status` gives the right reasons, and lays them out in its table.
- `sync` prints the right messages, names a mistake that follows a sale in the same run, and passes its answer on as the exit code.

### The rest

Everything else is only tested, including that edits collapse and that the portals end up right. The proofs don't rule out a panic: the worker checks at run time that a planned advert has its slot and its photos, and stops if it hasn't. The tests use fake portals that check the rules at each call, with lost and late calls, kills and power cuts. test/ runs the built program, on the example above and with up to 3,000 homes.

## The code

An edit passes through these files in src/, in order.

| File | What it does |
|-|-|
| listing.stet | Reads one listing, and keeps a hidden address from the rest of the program. Its part phrases.stet says what would give the address away, and its part mentions.stet searches for that |
| catalog.stet | Follows the listings as they're edited |
| plan.stet | Decides where each home stands on a portal, by the terms in advert.stet |
| swaps.stet | Says who replaces whom, adds that to the plan, and follows each swap to its end |
| schedule.stet | Picks the next call, and records how each one ended. Its part reconcile.stet brings the record up to date with the listings, and rests.stet keeps the waits between tries |
| ledger.stet | Records what a portal holds, which saved.stet keeps in state/ |
| couriers.stet | Makes up to four calls to each portal at a time, by api.stet, once picture.stet has removed any photo's metadata |

worker.stet runs those in one loop. main.stet reads the command line, config.stet describes portals.json, and status.stet words what agents see. entitlement.stet says who's owed a slot, for the proofs alone. Keep it, the other spec functions and the tests' slow models apart from the code that they check.

Each module's own tests are beside it, and share the homes in samples.tests. src/scenes/ runs the whole program on a simulated machine, with a file for each subject. Its fake portals and other shared helpers are in src/scenes/helpers/.
