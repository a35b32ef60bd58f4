# Reviews

## 2027-01-08, at e513c97

I ran the built program against fake portals on the loopback address, and found three bugs.

These showed none: odd file names, URLs, tokens, reasons and limits; links and pipes among the listings; a state file cut short; an early 413, long answers and closed idle connections; and 20 random runs of edits, swaps, failing calls and kills, which all ended with the portal right. With 3,000 homes of 20 photos each, and a slot for every one, filling a portal took 28 s and changing every price took 34 s.

### Bugs

**1. A hidden number and road are sent if the number comes last and anything stands before the road.**

Input: `sync`, with `is_hidden` true and any of these.

| Street | Description |
|-|-|
| `Haus Sonnenschein Mühlstraße 5` | `Besichtigung in der Mühlstraße 5 am Samstag.` |
| `Villa Rosa Via Roma 12` | `Visite in Via Roma 12.` |
| `ul. Długa 12` | `Mieszkanie: Długa 12` |
| `朝阳区建国路88号` | `位于建国路88号` |

Right answer: the home is kept off every portal. Rule 3 in NOTES.md says that the house number and road are never sent, "whatever stands before them in the street". README.md's narrower account of a mention leaves these out, but its advice to put a comma after a house's name is no help with the last two, which have no such name.

What it did: it published each home with that description. It also sent the tour `https://v.example/M%C3%BChlstra%C3%9Fe-5` for the first street.

**2. A hidden address is sent if its street has a Chinese or Arabic comma.**

Input: `sync`, with the hidden street `建国路88号，3单元` (its comma is U+FF0C) and the description `位于建国路88号，交通便利。`. Or the street `فيلا الورد، شارع النيل 12` (U+060C) and the description `المعاينة في شارع النيل 12`.

Right answer: the home is kept off every portal. README.md says that commas divide a street's parts, that any one part is a mention, and that this works in scripts such as Chinese.

What it did: it published both homes, with the road and number in the description. With an ASCII comma in the street, both were held back.

**3. A typing mistake costs a live home its slot if its last edit is still being sent.**

Input: `run`, with one slot and the default settings, barn live at 250,000 and flat waiting. The portal takes 5 s to accept an advert. Change barn's price to 240,000. As that call arrives, save barn again with `"tour": "www.video.example/1"`, or with a photo that hasn't been copied yet.

Right answer: barn stays live at 240,000. README.md says that a live home whose listing has a mistake or a missing photo is left as it is. NOTES.md withdraws one that's unconfirmed, but this call was well within its 20 s, and the portal was about to accept it.

What it did: after 3 s it broke off its own call (`unconfirmed: "canceled locally"`) and withdrew barn. The slot stood empty for a minute, and went to flat. Once mended, barn had `not live: there's no slot for it`. With the same mistake saved 6 s later, barn stayed live.

### For the owner to decide

I saw each of these. README.md or NOTES.md allows it or leaves it open, but it could hurt a user.

1. **Other hidden addresses get through.** The portal received `On Mill Lane` for `12 Mill Lane Ely`, `12 Broadway` for `12-14 Broadway`, and a link with `milllanetour`, as README.md warns. It also received `12 Main Street` for `12 N Main Street`, `rue de la Paix` for `12 bis rue de la Paix`, `Muehlstrasse 5` for `Mühlstraße 5`, `12&nbsp;Mill&nbsp;Lane`, and a link with `2027MillLane`.
2. **A mistake keeps a mention up.** A home was live with `On Mill Lane` in its description, since its hidden street was misspelled. Correcting the street, in the same save as a bad price, left that advert up. `sync` named only the price.
3. **A sold home can appear after its withdrawal.** If it's sold while a slow advert is under way, the advert can land after the first withdrawal. It then shows until `late_seconds` have passed.
4. **A worker that starts during a save withdraws the home.** Barn's file was renamed away for 0.3 s, as some editors do, just as `run` started. Barn was withdrawn at once, and flat kept its slot. Each `sync` is such a start.
5. **The best waiting home is passed over if it's half saved.** Flat's file was empty for one second as barn was sold. The cheaper shed got the slot, and kept it.
6. **A home can be replaced for nothing.** With two slots and barn live, flat was due the free one, and loft replaced barn. Flat's only photo was then refused, so barn was published again a second after it was deleted, which a portal may charge for.
7. **A swap can leave a paid slot empty.** Barn made way for flat, whose advert then got a 403 at every try. Barn didn't return.
8. **One failing photo holds up a new price and status.** While a new photo got a 403, barn stayed for sale at its old price, though it was under offer.
9. **An empty listings/ withdraws every home,** though a missing one withdraws none. A share that's no longer mounted can look empty.
10. **A photo that's replaced by one with the same size and time isn't sent,** and `sync` exits with 0.

## 2027-01-08, at ee22ea7

I ran the built program against fake portals, on cases that the review above left out, and found five more bugs. The code hasn't changed since, so that review's three still stand.

These showed none: a sale or a hidden address beside repeated keys, broken escapes or deep nesting; photo names that leave photos/; a misspelled key in portals.json; case and accents in Turkish, Greek, Russian and Vietnamese streets; `nohup`; and a sale while 30 portals were all busy with slow uploads. With 10,000 homes and 200 slots, `sync` took 2 s, and a sale took 1 s. Filling 6,000 slots, with 20 photos each, took 104 s. I tried no JPEGs.

### Bugs

**1. A sold home stays up for good, and a portal goes over its limit, if the agency's folder is replaced while a worker runs.**

Input: `run`, with one slot and barn live. Copy the whole folder and rename the copy into its place, as a restore or a deployment might. Deleting just state/lock does the same. Twelve seconds later, mark barn as sold, add flat, and at once run `sync`. Then add a dearer loft. Six seconds later, mark flat as sold.

Right answer: only one worker carries on, and the other exits with 3, as README.md says. The portal ends with just loft (rules 1 and 4 in NOTES.md). That's what happened when the folder was left alone.

What it did: both carried on, with no warning. `sync` published flat and `run` published loft, so the portal held two homes. Flat wasn't withdrawn once sold. A later `sync` exited with 0 and left it up, and `status` said `1 of 1 slots taken` and, of flat, `not live: its status is sold`.

**2. One newcomer costs two homes their slots if it's saved during its swap.**

Input: `run`, with two slots and `min_stay_seconds` 20. Barn (price 100) and loft (200) are live and have had their stays. Flat (priority 1) and shed (priority 0, price 300) are waiting. The portal takes 1.2 s to delete barn. As that call arrives, leave flat's file empty for 1.5 s, and then put it back unchanged. A bad `tour` that's mended after 4 s does the same.

Right answer: only one of barn and loft loses its slot. Rule 12 says that one newcomer costs at most one home its slot, and README.md says that price alone replaces nobody. Without the save, flat and loft ended up live.

What it did: it gave barn's slot to shed, and 3 s later withdrew loft for flat. Both barn and loft ended with `there's no slot for it`.

**3. A sold home's withdrawal is never tried while four others keep getting a 503.**

Input: `run`, with a, b, c, d and flat live, and all five then sold. The portal answers the first four's withdrawals with a 503 and `Retry-After: 1`, and would accept flat's.

Right answer: flat is withdrawn when the first pause ends. NOTES.md says that a failed withdrawal doesn't go ahead of one that hasn't been tried.

What it did: in three minutes it made 76 calls, all for the same four homes. Flat stayed advertised.

**4. An ordinary save costs a live home its slot if it comes 30 seconds into a run of edits.**

Input: `run`, with one slot and the default settings, barn live and flat waiting. Add a second photo to barn, whose file takes 45 s to copy. At 30.4 s into the copy, change barn's price with an editor that renames the file away for 0.3 s. The gap has to cover the worker's look at the listings.

Right answer: barn stays live, at its new price, as it did with the same save at 20.4 s. README.md withdraws a home whose file "has stayed away".

What it did: it withdrew barn at once, and flat kept the slot. So it did with a save every second in place of the photo. With `grace_seconds` 0, it also did so for a file that was empty for 0.6 s, though NOTES.md gives such a file 2 seconds "even with no grace".

**5. Taking a street down waits 30 seconds for a photo that's being copied.**

Input: `run`, with barn live and its street showing. In one save, set `is_hidden` to true and add a photo whose file takes 45 s to copy.

Right answer: the street goes after the 2 quiet seconds. NOTES.md counts a growing photo as an edit, but rule 10 says that taking a street down never waits for a photo.

What it did: the street stayed up for 30.5 s. With a half-copied photo that wasn't growing, it went after 2.5 s.

### For the owner to decide

I saw each of these. README.md or NOTES.md allows it or leaves it open, but it could hurt a user.

1. **A hidden street waits behind better homes' price changes.** With 199 of those, and a portal that takes 1 s a call, it stayed up for 67 s.
2. **More hidden addresses get through.** Hebrew and Arabic join "at" to the next word, so the portal received `בהרצל 12` for `הרצל 12`, and `بشارع النيل 12` for `شارع النيل 12`. It also received `Via Roma 12` for `Via Roma n. 12`, `Calle Mayor 5` for `Calle Mayor nº 5`, `Atatürk Caddesi 12` for `Atatürk Caddesi No:12`, and `Hauptstraße 5` for `Hauptstraße 5/3`.
3. **Ordinary words hold a hidden home back.** `Buy or rent.` mentions `12 Main Street, Portland, OR`, and the word `a` mentions `Calle Mayor 5, 2, A`. The town `Bad Homburg` mentions `Mühlstraße 5, 61348 Bad Homburg`.
4. **A copy of a listing is a second home.** `barn - Copy.json` took a paid slot, and stayed for sale after barn was sold.
5. **A limit on uploads holds up a sale.** A photo got a 429 with `Retry-After: 40`, and a home that was sold 2 s later stayed up for the other 38.
6. **A swap goes ahead while listings/ is missing,** though the newcomer can't be published. Barn was withdrawn, and its slot stood empty.
7. **Stopping the worker while it takes a street down withdraws the home.** A SIGTERM broke off the advert, which the portal accepted a second later. The next worker deleted barn and published it afresh.
8. **A file named `barn.JSON` is ignored without a word.** Renaming barn's file to that withdrew it, and `status` had no line for it.
9. **Most symbolic links are refused,** which README.md doesn't say. That goes for a photos/ or listings/ that leads out of the agency's folder, and for a photo or listing that leads out of its own. The message says to edit package.stet.
10. **A photo named `./a.png` is a mistake whose message names neither the photo nor the field.**
11. **A video that's listed among the photos is read whole for each portal.** One of 500 MB took 1.5 GB of memory with three portals.
