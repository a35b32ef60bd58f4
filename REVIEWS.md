# Reviews

## 2027-01-08, at e513c97

I ran the built program against fake portals on the loopback address, and found three bugs.

These showed none: odd file names, URLs, tokens, reasons and limits; links and pipes among the listings; a state file cut short; an early 413, long answers and closed idle connections; and 20 random runs of edits, swaps, failing calls and kills, which all ended with the portal right. With 3,000 homes of 20 photos each, and a slot for every one, filling a portal took 28 s and changing every price took 34 s.

### Bugs

**1. A hidden number and road are sent if the number comes last and anything stands before the road.**

Input: `sync`, with `is_hidden` true and any of these.

| Street | Description |
|-|-|
| `Haus Sonnenschein Mühlstraße 5` | `Besichtigung in der Mühlstraße 5 am Samstag.` |
| `Villa Rosa Via Roma 12` | `Visite in Via Roma 12.` |
| `ul. Długa 12` | `Mieszkanie: Długa 12` |
| `朝阳区建国路88号` | `位于建国路88号` |

Right answer: the home is kept off every portal. Rule 3 in NOTES.md says that the house number and road are never sent, "whatever stands before them in the street". README.md's narrower account of a mention leaves these out, but its advice to put a comma after a house's name is no help with the last two, which have no such name.

What it did: it published each home with that description. It also sent the tour `https://v.example/M%C3%BChlstra%C3%9Fe-5` for the first street.

**2. A hidden address is sent if its street has a Chinese or Arabic comma.**

Input: `sync`, with the hidden street `建国路88号，3单元` (its comma is U+FF0C) and the description `位于建国路88号，交通便利。`. Or the street `فيلا الورد، شارع النيل 12` (U+060C) and the description `المعاينة في شارع النيل 12`.

Right answer: the home is kept off every portal. README.md says that commas divide a street's parts, that any one part is a mention, and that this works in scripts such as Chinese.

What it did: it published both homes, with the road and number in the description. With an ASCII comma in the street, both were held back.

**3. A typing mistake costs a live home its slot if its last edit is still being sent.**

Input: `run`, with one slot and the default settings, barn live at 250,000 and flat waiting. The portal takes 5 s to accept an advert. Change barn's price to 240,000. As that call arrives, save barn again with `"tour": "www.video.example/1"`, or with a photo that hasn't been copied yet.

Right answer: barn stays live at 240,000. README.md says that a live home whose listing has a mistake or a missing photo is left as it is. NOTES.md withdraws one that's unconfirmed, but this call was well within its 20 s, and the portal was about to accept it.

What it did: after 3 s it broke off its own call (`unconfirmed: "canceled locally"`) and withdrew barn. The slot stood empty for a minute, and went to flat. Once mended, barn had `not live: there's no slot for it`. With the same mistake saved 6 s later, barn stayed live.

### For the owner to decide

I saw each of these. README.md or NOTES.md allows it or leaves it open, but it could hurt a user.

1. **Other hidden addresses get through.** The portal received `On Mill Lane` for `12 Mill Lane Ely`, `12 Broadway` for `12-14 Broadway`, and a link with `milllanetour`, as README.md warns. It also received `12 Main Street` for `12 N Main Street`, `rue de la Paix` for `12 bis rue de la Paix`, `Muehlstrasse 5` for `Mühlstraße 5`, `12&nbsp;Mill&nbsp;Lane`, and a link with `2027MillLane`.
2. **A mistake keeps a mention up.** A home was live with `On Mill Lane` in its description, since its hidden street was misspelled. Correcting the street, in the same save as a bad price, left that advert up. `sync` named only the price.
3. **A sold home can appear after its withdrawal.** If it's sold while a slow advert is under way, the advert can land after the first withdrawal. It then shows until `late_seconds` have passed.
4. **A worker that starts during a save withdraws the home.** Barn's file was renamed away for 0.3 s, as some editors do, just as `run` started. Barn was withdrawn at once, and flat kept its slot. Each `sync` is such a start.
5. **The best waiting home is passed over if it's half saved.** Flat's file was empty for one second as barn was sold. The cheaper shed got the slot, and kept it.
6. **A home can be replaced for nothing.** With two slots and barn live, flat was due the free one, and loft replaced barn. Flat's only photo was then refused, so barn was published again a second after it was deleted, which a portal may charge for.
7. **A swap can leave a paid slot empty.** Barn made way for flat, whose advert then got a 403 at every try. Barn didn't return.
8. **One failing photo holds up a new price and status.** While a new photo got a 403, barn stayed for sale at its old price, though it was under offer.
9. **An empty listings/ withdraws every home,** though a missing one withdraws none. A share that's no longer mounted can look empty.
10. **A photo that's replaced by one with the same size and time isn't sent,** and `sync` exits with 0.
