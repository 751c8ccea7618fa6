# Reviews

## January 2027, at a0624bb

One small bug was found.

### Bug: reloading before the first move brings a different caller

- **Input.** Open the page in a browser that has no save, and read the caller of 1623. Make no move, though you may look at a card or the catalog. Then reload, or open a second tab.
- **The right answer** is the same collector with the same wish. The commissions ticket (TICKET.md at f7ed16a, case 4) says "Reloading or undoing never brings a different caller", and the offer itself says "Open until this autumn ends".
- **What it did.** Notary Witsen wished for a marbled pointed tulip. After a reload, Merchant Trip wished for a plain rose with cupped petals, while a second tab showed Lady Coymans, wishing for a plain crimson. Each reload brought another caller. So a player can lose a good first offer, or reload until one comes, such as ƒ1,476 for a Gouda. The caller stays put after any move, and after "Start a new garden".

### For the owner to decide

README.md names each of these gaps, and each was seen in the built page.

- **Should a bulb be marked for a streak that's still hidden?** With a commission for a feathered rose in autumn 1623, no bulb in the beds is marked, though both Liefkens would fit once broken. The ticket's words would mark them, but that would give their streak away. A player who takes no mark to mean "won't fit" may forfeit.
- **Is it enough to warn in README.md of the page from before commissions?** The last ticket let that warning stand. One move there dropped an open commission, without a word. After a delivery of ƒ3,252 it refused the save, and one move there replaced the garden, for today's page too. The old text is kept, but only a programmer can reach it.
- **Should more kinds of damaged save be refused?** One with a sale repeated opened with ƒ1,044 for ƒ552. One with no catalog opened with an empty book. Neither gave a warning. Both were damaged by hand.
- **Does a move that's lost between two tabs matter?** When a script sold a flower in each at the same instant, both said "Sold" and one sale was kept, in five tries of five. The other bulb stayed in the garden. One person could hardly do this by hand.

### What else was tried

All of it was in Chromium, on the built page, and found nothing wrong.

- Ten random games from 1623 to 1640, through the page's buttons. A separate model checked the purse, forfeits, fortune, marks in the beds and on the shelf, the cards' bids, Undo and the number of blooms in the catalog. Each marked bulb that was planted, and whose health went as marked, had its bid on offer next spring.
- Double clicks and taps on Divide, Shelve, Sell and Save seed. None made a second move. In a small window, Lease or Buy can lie where the card's button was, and a press half a second later does spend the money.
- A card with three commissions and a caller, in six windows from 320 by 568 to 1366 by 700. The caller's button on a phone, a drag, and sorting the ledger.
- Names with markup, quotes, emoji, right-to-left text and only spaces, over a reload.
- Killing the browser after a delivery, two unreadable saves in a row (both are kept), and full storage (the page says so).
- A save of 1840 with over 2,300 blooms, where lifting and opening the catalog each took under half a second.

No other browser was tried, so neither was a card without its "Scroll for more" sign.
