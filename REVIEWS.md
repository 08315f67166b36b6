# Reviews

## 2027-01-09, at b355df5
One bug was found. It's in the People screen, and I found none in the count, the order or what's kept private.

### Bug: the People screen stops working at the size that the app is meant for
- **Input:** a server with one campaign of 500,000 backers, which README.md says a campaign is meant for, and so with that many accounts. An admin opens /people in Chromium to disable one of them. A scratch program wrote the accounts and rankings into the data folder, and the committed build served it.
- **Right answer:** the screen opens in seconds, and the admin can reach the account. No other screen lets staff disable someone, discard their rankings, invite anyone or give a role. Fake accounts have to be stopped before closing, and anyone who can join can add to their number. On the same data, the creator's list of all 500,000 backers opens in 5 seconds.
- **What it did:** the tab froze, and hadn't answered after 400 seconds, in both of two tries. It's already slow with far fewer:

| Accounts | Opening People | Then one press of Disable |
|-|-|-|
| 10,000 | 6 s | 0.7 s |
| 50,000 | 31 s | 5 s |
| 100,000 | 53 s | 11 s |
| 500,000 | frozen after 400 s | not reached |
| 1,000,000 | its query is refused with 507 | not reached |

### For the owner to decide
I saw each of these on the built server. The first two aren't spelled out in README.md or NOTES.md.
1. **A result mail can be dropped after one try.** While the relay answered "550 Daily message limit reached" or "552 5.2.2 Mailbox full", neither the backer's mail nor the creator's was sent again once it recovered. Only the log says so. A large campaign could meet such a limit. After "451" or "550 5.4.5" the mail came within five minutes.
2. **The 2,000 changes a day bind staff too.** A fake account takes two, so one of the staff can clear at most 1,000 in a day. At the limit, their takedown was refused with 429.
3. **A fake account that's found after closing stays in the order** (NOTES.md's open question). Its creator can close early at any moment, so staff may get no chance to discard it.
4. **Staff can silently remove a real backer,** even from a campaign of their own, by disabling, discarding and enabling. The backer gets no mail. The campaign's public number of backers drops, which shows staff what they backed.
5. **If a creator is disabled after the count, nobody can open the order,** though its backers are still told that they're getting a version.
6. **A takedown is easy to undo.** Its creator copied the campaign and launched the same words in public. One of the staff put back their own campaign after an admin took it down.
7. **Everyone's second choice can go first.** With minimums of 3, no allowance, two backers of A then C and two of B then C, nothing is made, though all four would take C.
8. **Names can still look alike.** "Ember" was accepted beside "Ember" with a blank Braille cell (U+2800) after it, and beside "rebmE" with a right-to-left override (U+202E) before it. So was a name of just U+3164, a blank filler.
9. **At 1,000,000 backers the creator gets no order.** The campaign closed, but its order was refused with 507, and so was the factory's two-line spreadsheet.
10. **On a full server a creator couldn't be disabled.** With 512 MB filled by drafts from 30 accounts, disabling one who had 500 of the largest offers open was refused with 507.

### What I tried and found right
- 300 drawn campaigns against a count written from NOTES.md, 103 of them changed by rescues. They had many ties, four discards of one account at once, saves racing the closing time, and a kill with closing times passing before the restart. Every quantity, recipient and total of sales agreed, and paging listed each campaign once.
- Controls, line breaks, formulas and long emoji in titles, names and reasons, through a real SMTP exchange and both spreadsheets. Repeated and huge version ids, bad rankings, ids and cursors, and closing times at the limits and at a change of the clocks.
- Downloads by a visitor, a backer and an admin. Joining with an invited address, and inviting one that has joined.
- In Chromium: the editor and its unsaved typing, prices with commas, one ballot on two devices, withdrawing, postponing, closing early, discarding, the example in "How it works", and a printed order of 24 lines.
- Closing, the order screen and both spreadsheets with 500,000 backers.
