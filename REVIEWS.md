# Reviews

## 2027-01-09, at b355df5
One bug was found. It's in the People screen, and I found none in the count, the order or what's kept private.

### Bug: the People screen stops working at the size that the app is meant for
- **Input:** a server with one campaign of 500,000 backers, which README.md says a campaign is meant for, and so with that many accounts. An admin opens /people in Chromium to disable one of them. A scratch program wrote the accounts and rankings into the data folder, and the committed build served it.
- **Right answer:** the screen opens in seconds, and the admin can reach the account. No other screen lets staff disable someone, discard their rankings, invite anyone or give a role. Fake accounts have to be stopped before closing, and anyone who can join can add to their number. On the same data, the creator's list of all 500,000 backers opens in 5 seconds.
- **What it did:** the tab froze, and hadn't answered after 400 seconds, in both of two tries. It's already slow with far fewer:

| Accounts | Opening People | Then one press of Disable |
|-|-|-|
| 10,000 | 6 s | 0.7 s |
| 50,000 | 31 s | 5 s |
| 100,000 | 53 s | 11 s |
| 500,000 | frozen after 400 s | not reached |
| 1,000,000 | its query is refused with 507 | not reached |

### For the owner to decide
I saw each of these on the built server. The first two aren't spelled out in README.md or NOTES.md.
1. **A result mail can be dropped after one try.** While the relay answered "550 Daily message limit reached" or "552 5.2.2 Mailbox full", neither the backer's mail nor the creator's was sent again once it recovered. Only the log says so. A large campaign could meet such a limit. After "451" or "550 5.4.5" the mail came within five minutes.
2. **The 2,000 changes a day bind staff too.** A fake account takes two, so one of the staff can clear at most 1,000 in a day. At the limit, their takedown was refused with 429.
3. **A fake account that's found after closing stays in the order** (NOTES.md's open question). Its creator can close early at any moment, so staff may get no chance to discard it.
4. **Staff can silently remove a real backer,** even from a campaign of their own, by disabling, discarding and enabling. The backer gets no mail. The campaign's public number of backers drops, which shows staff what they backed.
5. **If a creator is disabled after the count, nobody can open the order,** though its backers are still told that they're getting a version.
6. **A takedown is easy to undo.** Its creator copied the campaign and launched the same words in public. One of the staff put back their own campaign after an admin took it down.
7. **Everyone's second choice can go first.** With minimums of 3, no allowance, two backers of A then C and two of B then C, nothing is made, though all four would take C.
8. **Names can still look alike.** "Ember" was accepted beside "Ember" with a blank Braille cell (U+2800) after it, and beside "rebmE" with a right-to-left override (U+202E) before it. So was a name of just U+3164, a blank filler.
9. **At 1,000,000 backers the creator gets no order.** The campaign closed, but its order was refused with 507, and so was the factory's two-line spreadsheet.
10. **On a full server a creator couldn't be disabled.** With 512 MB filled by drafts from 30 accounts, disabling one who had 500 of the largest offers open was refused with 507.

### What I tried and found right
- 300 drawn campaigns against a count written from NOTES.md, 103 of them changed by rescues. They had many ties, four discards of one account at once, saves racing the closing time, and a kill with closing times passing before the restart. Every quantity, recipient and total of sales agreed, and paging listed each campaign once.
- Controls, line breaks, formulas and long emoji in titles, names and reasons, through a real SMTP exchange and both spreadsheets. Repeated and huge version ids, bad rankings, ids and cursors, and closing times at the limits and at a change of the clocks.
- Downloads by a visitor, a backer and an admin. Joining with an invited address, and inviting one that has joined.
- In Chromium: the editor and its unsaved typing, prices with commas, one ballot on two devices, withdrawing, postponing, closing early, discarding, the example in "How it works", and a printed order of 24 lines.
- Closing, the order screen and both spreadsheets with 500,000 backers.

## 2027-01-09, at 9ed87d1
A second review, of what the first didn't try. One more bug was found. The code hasn't changed since the first, so its bug and its ten items stand.

### Bug: with longer names, a campaign of the intended size gives its creator no order
- **Input:** one campaign with 500,000 backers, who all get a version. Its three versions have names of 37 to 40 characters, such as "Forest green, large, with titanium legs". The backers have names and addresses such as "Alexandra Johnson 499.723" and alexandra.johnson499.723@example.com. A scratch program wrote their accounts and rankings, and the committed build served them. The creator closes it, and presses "Open the factory order".
- **Right answer:** the order opens, and both spreadsheets download. SPEC.md says that the creator gets a factory order, README.md says that a campaign is meant for up to 500,000 backers, and every name is within the limits.
- **What it did:** the count was saved, and the creator was mailed "Your factory order is ready, for 500,000 units." But the order's screen said only "Something went wrong." Its query, order.csv and backers.csv were each refused with 507, "this needs more than a request's memory limit". That stayed so with STET_MEMORY=16G, after a restart, and once all the mail had gone.
- **Why it matters:** the campaign's page still has the quantities, but nothing else says who gets which, or gives their addresses. Each backer has been mailed that the creator has their address, and the names can't be shortened after launch.

Item 9 above saw the same refusal at 1,000,000 backers, which is past the intended size. It begins within that size:

| Backers' names and addresses | Versions' names | The order and both spreadsheets |
|-|-|-|
| Up to 19 and 24 characters | 37 to 40 characters | Given at 500,000 |
| Up to 25 and 36 characters | 18 or 19 characters | Given at 500,000 |
| Up to 25 and 36 characters | 37 to 40 characters | Given at 450,000, and refused at 500,000 |
| Such as "Александра Кузнецова 349.390" and alexandra.kuznetsova349.390@example.com | Such as "Тёмно-зелёная, большая, с чехлом" | Given at 350,000, and refused at 400,000 |

### For the owner to decide
I saw each of these on the built server. Only the third is in NOTES.md.
1. **A disabled admin's invitations still work.** An admin invited a second address as an admin, and was then disabled. The link still set a password, and that new admin disabled the first one. Until it's used, the invitation is just a row on the People screen.
2. **Anyone can launch a campaign under another creator's name.** A second account joined as "ann", and its campaign gave the same creator's name as hers. Backers are shown nothing else of a creator, and one who gets a version gives them their address.
3. **A takedown doesn't keep a scammer from their backers' addresses.** One who closed early and was then taken down still opened the list of names and addresses. Only disabling the account stops that.

### What I tried and found right
- The mail for 500,000 backers, through a real SMTP exchange, with a kill and a clean stop on the way. Everyone was told their own version, and one mail came twice. Forty addresses that the relay kept putting off held up the rest by under 10 seconds, and were mailed five minutes later.
- 1,497 campaigns closing within a minute, with one backer of them all watching "What you're backing". The order's screen, left open while its mail was going out.
- Accounts: staff inviting again or deleting an invited admin, reset links that were used or outdated, a disabled account resetting or joining again, 21 odd addresses, guessed codes, two admins demoting each other at once, two users with one idempotency key, and a request from another site.
- The data folder: cut short, with a bit flipped, with a file missing or replaced, behind a link, and opened by a second server. Damage stopped the start, and a cut tail was logged.
- In Chromium: signing out and going Back, a session that ends with a ranking unsaved and the same or another person signing in, saving through a restart or while offline, removing and editing versions in two tabs, allowances typed in three locales, markup in names, a ranking of 24, and dragging by touch and the print layout at a phone's width.
