# Reviews

## January 2027, at a0624bb

One small bug was found.

### Bug: reloading before the first move brings a different caller

- **Input.** Open the page in a browser that has no save, and read the caller of 1623. Make no move, though you may look at a card or the catalog. Then reload, or open a second tab.
- **The right answer** is the same collector with the same wish. The commissions ticket (TICKET.md at f7ed16a, case 4) says "Reloading or undoing never brings a different caller", and the offer itself says "Open until this autumn ends".
- **What it did.** Notary Witsen wished for a marbled pointed tulip. After a reload, Merchant Trip wished for a plain rose with cupped petals, while a second tab showed Lady Coymans, wishing for a plain crimson. Each reload brought another caller. So a player can lose a good first offer, or reload until one comes, such as ƒ1,476 for a Gouda. The caller stays put after any move, and after "Start a new garden".

### For the owner to decide

README.md names each of these gaps, and each was seen in the built page.

- **Should a bulb be marked for a streak that's still hidden?** With a commission for a feathered rose in autumn 1623, no bulb in the beds is marked, though both Liefkens would fit once broken. The ticket's words would mark them, but that would give their streak away. A player who takes no mark to mean "won't fit" may forfeit.
- **Is it enough to warn in README.md of the page from before commissions?** The last ticket let that warning stand. One move there dropped an open commission, without a word. After a delivery of ƒ3,252 it refused the save, and one move there replaced the garden, for today's page too. The old text is kept, but only a programmer can reach it.
- **Should more kinds of damaged save be refused?** One with a sale repeated opened with ƒ1,044 for ƒ552. One with no catalog opened with an empty book. Neither gave a warning. Both were damaged by hand.
- **Does a move that's lost between two tabs matter?** When a script sold a flower in each at the same instant, both said "Sold" and one sale was kept, in five tries of five. The other bulb stayed in the garden. One person could hardly do this by hand.

### What else was tried

All of it was in Chromium, on the built page, and found nothing wrong.

- Ten random games from 1623 to 1640, through the page's buttons. A separate model checked the purse, forfeits, fortune, marks in the beds and on the shelf, the cards' bids, Undo and the number of blooms in the catalog. Each marked bulb that was planted, and whose health went as marked, had its bid on offer next spring.
- Double clicks and taps on Divide, Shelve, Sell and Save seed. None made a second move. In a small window, Lease or Buy can lie where the card's button was, and a press half a second later does spend the money.
- A card with three commissions and a caller, in six windows from 320 by 568 to 1366 by 700. The caller's button on a phone, a drag, and sorting the ledger.
- Names with markup, quotes, emoji, right-to-left text and only spaces, over a reload.
- Killing the browser after a delivery, two unreadable saves in a row (both are kept), and full storage (the page says so).
- A save of 1840 with over 2,300 blooms, where lifting and opening the catalog each took under half a second.

No other browser was tried, so neither was a card without its "Scroll for more" sign.

## January 2027, a second look, at 41fe5e2

No new bug was found. The program hasn't changed since the review above, so its bug and its questions are still open.

### For the owner to decide

Each of these was seen in the built page.

- **Should Undo outlast a reload?** README.md says that it "reaches back to the start of the season", with no exception. Accept the first caller, sell a Gouda and reload: it's still spring 1623, but Undo is disabled. So a commission that was accepted by mistake can no longer be handed back. A move in another tab also ends Undo, which the tests ask for.
- **Should the shelf's warning say when a bulb will die there?** In autumn 1623, divide the broken Gouda of 250 azen, and wait for spring with the daughter of 100 on the shelf. The warning says only that it "won't flower, and loses 30 azen as it dries". Its sickness takes 95 more, so it withers at the next lifting, before it can be planted. Its card does foretell that.
- **Do two blemishes on a phone matter?** At 390 wide, the reckoning of 1637 breaks titles within a word, as in "Generae / l Gouda". At 320 wide, with ƒ5,128 in the purse, the Ledger tab is cut off partway through its name. Both may depend on the font.

### What else was tried

All of it was in Chromium, on the built page, and found nothing wrong.

- Six random games from 1623 to 1641, with a separate model of what the page says. It checked the outlook, price and "If broken" lines of 2,930 cards, each bulb's growth and risk, the news of breaks, losses and seedlings, 900 plates with their blooms, and the ledger's prices.
- The odds in those games. Of 452 bulbs at risk, 239 sickened, where the plots' percentages foretold 233. None of 441 at no risk did. Seeds took 256 of 516 traits from the mother, and 23 of 90 came a shade deeper.
- Changing the unseen streaks, seedlings and seeds in 27 saves. The HTML of the garden, the cards and the catalog stayed the same.
- Killing the browser just after starting a new garden, just after an Undo, and twice in a row with two tabs reopened. Blocked storage (the page says so), and storage cleared in play.
- A tab that was frozen, or left and reached by Back, while another played on. A new garden in one tab with a plate open in another. A season that turns during a drag.
- Dragging by touch, with a swipe, a cancelled touch and a second finger. Double presses on Accept, Lease, Buy, Compost, an empty plot and the shelf's warning. Accepting, sowing, naming and dividing by keyboard, and holding Enter on "Lift the bulbs".
- Undoing 150 moves, composting every bulb to get the pedlar's gift twice (refused until next autumn), and names with control characters or half an emoji.
- A crowded garden with three commissions in 18 windows from 320 by 568 to 1920 by 1080, including tablets and phones on their sides. Every plot and card button could be scrolled into reach. Dark mode and forced colors were readable.

No other browser, real phone or screen reader was tried.
