# Editions

Editions is a web app that decides which versions of a product get made, when a factory will only make each one in a minimum run. A creator lists the versions and their minimums, and backers privately rank those that they'd accept.

At closing, the app drops the version that's furthest short, moves its backers down their lists, and repeats. The creator may also set an *allowance*, which is the most spare units that they'll buy to rescue versions that fell short. The creator then gets a factory order, and each backer sees their version or learns that none was made. [NOTES.md](NOTES.md) has the exact rules.

## Run one campaign
You need Stet, and Node 22.15 or later. Start the server from this folder, and open http://127.0.0.1:8081.

    stet run --watch

1. Press **Sign in or join** and **Create an account**, and join as Ann, with ann@example.com. The server prints its mail in the terminal, so your code is there.
2. Press **Start a campaign**, call the product Lantern, and give it these versions. **Add a version** makes the third row. Then press **Save draft** and **Launch**.

   | Name | Price | Minimum |
   |-|-|-|
   | Ember | 80 | 2 |
   | Moss | 100 | 2 |
   | Slate | 120 | 3 |

3. For each of these backers, sign out from the menu at the top right, and join as them. Open Lantern, press **Add** beside their versions in this order, and press **Save ranking**.

   | Backer | Ranking |
   |-|-|
   | Bo | Ember |
   | Cy | Slate, then Ember |
   | Di | Moss |

4. Sign in as Ann again, and open Lantern. Press **Close now**, **Close and count** and **Open the factory order**.

The order is for **2 of Ember, which go to Bo and Cy, and Di gets nothing.** Slate was two short, so it was dropped first. That moved Cy to Ember, which then met its minimum. Moss was still one short, so it was dropped too. If Ann had set an allowance of 1, she'd also have ordered 2 of Moss: one for Di, and one spare.

## What's proved
`stet prove` proves these rules, and some smaller ones, for every input, within the bounds under "Where the proofs stop".

**The count is fair.** It drops versions and rescues them by the rules in NOTES.md, including their ties, and it always ends. Each backer gets the highest of their choices that's made, and never a version that they didn't list. Every version ordered meets its minimum, and one that's the first choice of enough backers is always made. The spares fit the allowance, and leave nobody worse off. The order that's saved is this count of all the campaign's rankings.

**Only the right person can change something.** Only its backer can save or edit a ranking, which is saved just as it was sent. Only its creator can change a campaign or its allowance, except that it's counted at its closing time, and staff can call it off, take it down or put it back. An offer never changes after launch, and rankings and allowances lock at closing.

**What staff do goes no further than it should.** Disabling an account calls off all of its open campaigns, and changes no other. Discarding removes a disabled account's rankings of open campaigns, and no others. A takedown changes no ranking or order. Disabling or demoting someone deletes nobody else's invitation.

**The creator's order is right, and only they are given it.** Each line's quantity is its backers plus its spares. Everyone on a page of the list of backers is shown with the right version and their own address, and the whole list has each backer who gets a version once. A backer's mail names the right version, or says that there's none.

**Secrets are kept.** No reply about a campaign, and no result mail, depends on someone else's ranking or allowance. The exceptions are the order itself, and that a creator learns the version and address of each backer who gets one. A call that names someone else's draft is answered as if it weren't there. An outsider who names a campaign that's taken down learns only that it is. Neither is in the public lists.

### Where the proofs stop
- They don't cover any screen or spreadsheet, or who may download one. Nor do they show that a campaign's page or "What you're backing" is sent the right result, ranking or number of backers.
- They hide what a ranking lists, but not who backs a campaign, or what can be worked out from the order.
- The proofs about secrets cover the calls in src/privacy.stet, which leaves out those about accounts. For the number of rankings to discard, they cover the function that finds them, and not the query that calls it. They don't cover what a change puts in a queued job, or what one other than saving or counting might copy out of a secret.
- Any call can still be refused for lack of memory, or by the limit on a day's changes. The proofs say nothing of how long a call takes, and only those of the count rule out a panic.
- They take the word of Stet's store and sign-in. They also rest on two checks that are made as the server runs. Each request is checked against the limits of an offer, a ranking and an allowance. A new release checks every saved order against its rankings and allowance, and doesn't start if one disagrees.

## What's only tested
`stet test` runs the tests, and `stet test --scripts` also tries the built server. These rules have tests and no proof:
- The screens and the spreadsheets show each person the right thing, and the list of backers is searched, sorted and cut into pages correctly. The example above is one of these tests.
- The count runs on time, and each mail reaches its own address or is tried again.
- All of a disabled or demoted sender's unused invitations are deleted.
- A version's name is refused if it looks blank or reads like another's.
- Only staff can set someone else's name. That's also checked at each change.
- Crashes and calls at the same moment break no rule, and earlier releases' data still opens.

Some tests compare the server with a plain model over generated steps. Others play a scene with two different secrets, and compare what everyone else is sent. slow/large_server.py tries 500,000 backers, in about five minutes, while `stet test` tries a hundredth of them in a hundredth of the memory.

## Limits
- Each backer stands for one unit. Prices are shown, but the app takes no payments.
- A campaign has 2 to 24 versions, and is meant for up to 500,000 backers. At that size, closing it, searching its backers or searching People takes up to about 4 seconds. More can back it, but then closing early and the screen's list of backers can fail. It's still counted at its closing time.
- An account may have 500 campaigns, including drafts and ended ones, and only drafts can be deleted. It may make 2,000 changes in a day, even if it's one of the staff. Someone with many accounts can still fill the server.
- Anyone can join, and each email address counts as one backer, even ann+1@example.com. So one person can back many times. Staff can disable such an account and discard its rankings, which takes two changes, but only before closing.
- Only versions' names are checked for looking blank, and not titles or people's names.
- Whoever runs the server can read its files.

## Putting it online
Stet's pages are experimental, and `stet doc KNOWN.pages` lists their known bugs.

For a hosting service, run `stet release --verify --target x86_64-linux-gnu` and then `stet deploy docker`, which adds a Dockerfile and out/backup. Ship everything in out/, and give it these settings. `stet doc DEPLOY BACKUPS` has the rest.
- HOST=0.0.0.0 serves other machines, and PORT is 8080 by default. HOSTS lists the names that people call it by, separated by commas, such as notes.example.com or a router's nas.lan or nas.fritz.box. The server refuses any other, apart from an address or a local name such as localhost.
- STET_BEHIND_PROXY=https says that a proxy in front of it handles TLS. With no proxy, as on a local network, set it to `none`. Passwords and cookies then travel unencrypted.
- DATA is the folder that it saves in, which has to be on a disk that lasts. After the first start, set DATA_THERE=1, so that it won't start empty if that disk is missing. Back it up with `out/backup --from FOLDER --to NEW_FOLDER`, and never with cp.
- ADMIN_EMAIL and ADMIN_PASSWORD add an admin. Use an address that's yours, since its mail can reset the password. If no admin can sign in, a new address adds another.
- SMTP is the mail relay's HOST:PORT, and SMTP_LOGIN is user:password@HOST if it needs a login. MAIL_FROM is the sender's address, and SITE_URL is where a mail's links lead. The built server starts without these, but nobody can join until it can send mail. To try it on your own machine, set SMTP=log.

If the relay refuses mail about a count or a call-off, whatever it answers, that's tried again at once, and then at waits that double from 15 seconds to 6 hours. **After seven days it's given up,** and the log says "mail_retries has given up". So a wrong login for the relay can make many failed logins. A code to join or a link to choose a password is given up at the first answer that reads as final, and whoever wanted it can ask again.

## Changing it
[AGENTS.md](AGENTS.md) says where things are. The page uses Stet's data_table, sortable, tabs, dialog, menus, toasts and relative_time. The rows of versions aren't a data_table, since they keep the creator's order and hold a backer's buttons. Nor is the People screen, since with numbered pages each person who joined would move every row under the staff's pointer. There are no product photos, so uploads isn't used: this toolchain lacks the packages that remove a photo's location.
