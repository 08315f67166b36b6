# Editions

A factory will only make each version of a product in a minimum run. A creator lists the versions and their minimums, and backers privately rank those that they'd accept. At closing, the app drops the version that's furthest short, moves its backers down their lists, and repeats. If the creator has allowed some spare units, it then spends those to rescue versions that fell short. The creator gets a factory order, and each backer sees their version or learns that none was made.

    stet run --watch    # serves it at http://127.0.0.1:8081, and prints the mail that it would send
    stet test           # runs the tests. With --scripts, it also tries the built server
    stet prove          # proves the claims

It needs Node 22.15 or later. To try it, join with the code that's printed, start a campaign, and back it from a second account. "How it works" has an example that needs no account. [NOTES.md](NOTES.md) has the rules, and any open questions.

A campaign is meant for up to 500,000 backers, though nothing stops more from backing it. At that size, closing one with 24 versions and long rankings took about 2 seconds, or 3.6 with ten rescues. The order then opens at once. A page of its backers takes about a second, or up to 4 with the longest names and addresses, and their spreadsheet is one file that takes 1 to 3. Past that size, closing early can fail, though the count is still made at the closing time, and so can the screen's list of backers. Discarding the rankings of an account that backed 50,000 of the largest offers took 0.6 seconds. With 500,000 accounts, the People screen opens at once. A search of them takes 0.4 seconds, or up to 1.5 with the longest names, and so does an action while one is shown.

## What's proved
"Where the proofs stop", below, applies to all of this.

The count, before any rescue, for any minimums and rankings (share/count.stet):
- Every version that's left has at least its minimum of backers, and each backer who gets a version is counted once.
- Nobody gets a version that they didn't list. Nobody gets a lower choice, or nothing, when a higher one is being made.
- Each round drops the version that's furthest short of its minimum, and no other version is left out.
- Of two that are equally short, the one with fewer backers goes, and then the one that's listed later.
- A version that's the first choice of enough backers is always made.
- No version is in the order twice.
- The count always ends, and never panics.

The rescues that follow, for any offer, rankings and allowance (share/rescue.stet). An allowance is the most spare units that a creator will buy.
- With an allowance of 0 there are no rescues.
- A rescue has to fit the allowance, give a version to at least one backer who had none, and add no more spares than such backers.
- Of those that qualify, the one that adds the most backers is carried out. In a tie it's the one that needs fewer spares, and then the one that's listed earlier. That repeats until none qualifies.
- Nobody is worse off than with an allowance of 0, and each backer gets their highest choice that's made.
- Every version made has a backer, and none is in the order twice. One that's the first choice of enough backers is still made.
- The spares never exceed the allowance, or the number of backers who'd have got nothing and now get a version.
- The rescues always end, and never panic.

Every change to the saved data (`State.rules` and `State.invariants` in src/state.stet):
- The order that's saved at closing is what the count and its rescues give for that campaign's minimums, all of its rankings and its allowance. Afterward it goes on matching the rankings and fitting the allowance.
- Only its creator can change an allowance, and not once the campaign has closed or been called off.
- Only its backer can make or edit a ranking, and it lists only that campaign's versions. A creator can't back their own campaign.
- Only its backer can remove a ranking, except that staff who may enable a disabled account can discard that account's.
- No ranking is added, edited or removed once its campaign has closed or been called off.
- What's offered never changes after launch, and no two of its versions have exactly the same name.
- Once a campaign is counted or called off, nothing in it changes but whether it's taken down.
- Only its creator can change a campaign, except that it's counted at its closing time, and staff can call it off, take it down or put it back.
- Only staff can take a campaign down or put it back, and one that's taken down takes no rankings.
- Nobody who has 500 campaigns can add another.
- Only staff can record who sent an invitation, and only as themselves.

Saving a ranking (src/rankings.stet):
- One that's accepted is saved just as it was sent, with its backer's own email address. That changes no campaign and nobody's name.
- One that's withdrawn is removed.

What staff do (src/people.stet and src/takedowns.stet):
- Disabling an account calls off all of its open campaigns at once. It changes no other campaign and no ranking, and enabling an account changes none at all.
- Disabling or demoting an account deletes no invitation but those recorded as theirs. That it deletes all of their unused ones is only tested.
- A discard is accepted just when the account is disabled, the caller may enable it, and they've agreed to the right number of rankings.
- It removes all of that account's rankings of open campaigns. It changes no other ranking, and no campaign, allowance or name, and it mails nobody.
- Staff can take down any launched campaign that isn't down already. One that's open is also called off, with the same reason, and any other keeps its result or its coming count.
- Putting a campaign back only lifts the takedown, and mails nobody. Neither that nor a takedown changes a ranking or another campaign.

The order that a creator opens, and its list of backers (src/orders.stet, src/recipients.stet and src/right_order.stet):
- Both are given to the campaign's creator once the count is saved, and refused to anyone else. That the two spreadsheets are refused too is only tested.
- Each version that's made has one line, with at least one backer. Its quantity meets the minimum, and is its spares plus the backers whose highest choice of those made is that version.
- A line with spares is at exactly its minimum, and the lines' spares together fit the allowance.
- Everyone on a page of the list is a backer with a choice that's made, and is shown with the highest such choice and their own email address.
- With no search or filter, the list that's cut into pages has each of those backers once, however it's sorted. Cutting it, searching, filtering and the sort's order are only tested.

The mail when a campaign ends (src/announcements.stet, src/closing.stet and src/running.stet):
- The mail that's written for a backer after the count begins with the highest of their choices that's being made, or says that none is.
- The change that ends a campaign queues at most two jobs for its mail, however many backers it has.
- That each backer's mail is then queued and sent, to their own address, is only tested. So is trying it again for seven days, with generated answers from the relay and restarts.

What's kept private (src/privacy.stet, src/campaign_privacy.stet and src/allowance_privacy.stet). Here "doesn't depend on" covers refusals too:
- What you're sent doesn't depend on what someone else's ranking lists. The one exception is that after the count, a creator learns each backer's version and, if they get one, their address. That's proved of:
  - every query about campaigns, the words of your result mail, and the number of rankings that would be discarded;
  - the reply when you save or withdraw a ranking, set an allowance, take a campaign down, put one back or discard rankings.
- What you're sent doesn't depend on someone else's allowance. That's proved of:
  - every query that gives a campaign, a ranking, an order or its backers, and the words of your result mail;
  - the reply when you set an allowance, close early or discard rankings.
- Setting an allowance changes no campaign and nobody's name.
- A count saves the order, and nothing else about the rankings or the allowance.
- A call that names someone else's draft gets the same answer as if it weren't there.
- Unless you're staff, its creator or one of its backers, the answer to a call that names a taken-down campaign doesn't depend on its words, versions, backers, creator, result or reason.
- The public lists have no draft, and nothing that's taken down. Your own lists have only campaigns that you've created or are backing (src/campaigns.stet and src/rankings.stet).

The compiler also checks which functions can look inside a saved ranking or allowance, and which can ask for a given user's result or order. It checks which can disable an account, change a role or invite someone too. src/main.stet has the lists. A query can only get a whole ranking or an allowance for whoever is signed in.

### Where the proofs stop
- **What people see is only tested.** The proofs cover what's saved, the creator's order and the words of a backer's mail. They don't show that a campaign's page or "What you're backing" is sent the right result, ranking or number of backers. Nor do they cover any screen, or the spreadsheets and who may download them.
- **A call that's "accepted" or "given" above can still be refused** if it runs out of memory, or if it's a change and its caller has made 2,000 that day. That goes for staff too.
- **They hide what a ranking lists, but not who backs a campaign.** Its number of backers is public, so staff who discard an account's rankings can see which numbers drop.
- **They don't cover what can be worked out from the order itself.** NOTES.md has an example.
- **The privacy proofs cover only the calls that those three files list,** so a new export has to be added there. For the number that would be discarded, they cover the function that finds the rankings, and the query that calls it is only tested. They don't cover what a change puts in a queued job, or what one other than saving or counting might copy out of a ranking or an allowance.
- **They take the word of Stet's store and sign-in,** and say nothing of how long a call takes. Only those of the count and its rescues rule out a panic.

## What's only checked or tested
- **Checked at each change:** only staff can set someone else's name.
- **Checked as a new release starts:** the orders that an earlier release saved match their rankings, and meet their minimums with no more spares than were allowed. The proofs about a creator's order rest on that.
- **Checked as a request is read:** a ranking lists at least one version and none twice, and an offer and an allowance keep to their limits.
- **Tested in two worlds,** by playing a scene with two different secrets and comparing what everyone else is sent: that nothing which a change saves gives away a ranking or an allowance, and that no route gives away a draft, or anything of a campaign that's taken down. The scenes have a campaign that's open, one whose ranking is discarded, one that's called off, and ones that are counted, including one where a version has a single backer.
- **Tested against a plain model,** with generated steps, allowances, crashes, disabled accounts, discards and takedowns: that fair requests are accepted, who sees the campaign, and that it ends in the order that a count by hand gives. Each backer's mail, "What you're backing" and both spreadsheets have to agree with that count.
- **Tested against a second model,** with generated invitations, roles, disabled accounts and crashes: which accounts there are, and which links work. Examples add a crash in the middle, calls at the same moment, and an earlier release's invitation.
- **Tested by examples:** that the count runs on time, even with 100,000 backers, that ten rescues work at that size, that data from before allowances opens with its orders unchanged, that a copy's allowance is 0, that closing early is refused if the allowance isn't the one stated, that a campaign that's taken down as it closes is still counted, that a crash or a launch at the same moment leaves a disabled account nothing open, the number that staff are told before they disable someone or discard their rankings and who may learn it, that a crash discards all or none, that a discard as a campaign closes is either left out of the count or refused, that each backer is mailed once, the limit on a day's changes, that a version's name is refused if it looks blank, has a filler or a direction override, or differs from another only in case, spacing or invisible characters, an order's sales and its backers' names, the screens, that a printed order fits the paper, the spreadsheets, and where each mail goes and the rest of what it says, such as the creator's units and spares.
- **Tested at size:** that the order, its list and both spreadsheets work with the longest names and addresses, that the backers' one has each of them once, and that no screen is sent something for each account. The gate tries a hundredth of the backers in a hundredth of the memory. slow/large_server.py tries 500,000 on the built server, times each of the People screen's calls, and takes about five minutes.

Other look-alike names can still pass, such as one with a letter from another alphabet, and only versions' names are checked. Nothing stops one person from backing with several email addresses, though staff who notice before closing can disable those accounts and discard their rankings. Whoever runs the server can read its files.

## Finding your way
- share/ has the count and its rescues, and the types that both sides use.
- src/ is the server. Start at state.stet for the data and its rules, and access.stet for who may do what. facts.stet and validity.stet say what claims know of the saved rows. The .tests files are the tests.
- test/ has the scripts that try the built server. slow/ has one that the gate doesn't run, and the program that fills its data.
- site/src/ is the page, with a file for each screen or panel.

The page uses Stet's data_table, sortable, tabs, dialog, menus, toasts and relative_time. The rows of versions are lists and not a data_table, since they keep the creator's order and hold a backer's buttons. The People screen is the starter's list, with a search, pages, and a question before it disables a creator or discards rankings. It doesn't use data_table or its pagination, whose pages go by number: each person who joined would then move every row under the staff's pointer. Its pages go from an account instead. There are no product photos, so uploads isn't used: this toolchain lacks the packages that remove a photo's location.

Anyone can join. Admins give roles, and can demote or disable each other. Staff can invite members, disable them, discard a disabled account's rankings, call off a campaign, and take one down or put it back.

## Putting it online
Stet's pages are experimental, and `stet doc KNOWN.pages` lists their known bugs.

For a hosting service, run `stet release --verify --target x86_64-linux-gnu` and then `stet deploy docker`, which adds a Dockerfile and out/backup. Ship everything in out/, and give it these settings. `stet doc DEPLOY BACKUPS` has the rest.
- HOST=0.0.0.0 serves other machines, and PORT is 8080 by default. HOSTS lists the names that people call it by, separated by commas, such as notes.example.com or a router's nas.lan or nas.fritz.box. The server refuses any other, apart from an address or a local name such as localhost.
- STET_BEHIND_PROXY=https says that a proxy in front of it handles TLS. With no proxy, as on a local network, set it to `none`. Passwords and cookies then travel unencrypted.
- DATA is the folder that it saves in, which has to be on a disk that lasts. After the first start, set DATA_THERE=1, so that it won't start empty if that disk is missing. Back it up with `out/backup --from FOLDER --to NEW_FOLDER`, and never with cp.
- ADMIN_EMAIL and ADMIN_PASSWORD add an admin. Use an address that's yours, since its mail can reset the password. If no admin can sign in, a new address adds another.
- SMTP is the mail relay's HOST:PORT, and SMTP_LOGIN is user:password@HOST if it needs a login. MAIL_FROM is the sender's address, and SITE_URL is where a mail's links lead. The built server starts without these, but nobody can join until it can send mail. To try it on your own machine, set SMTP=log.

If the relay refuses mail about a count or a call-off, or puts it off, it's tried again at once, and then at waits that double from 15 seconds to 6 hours. **After seven days it's given up,** and the log says "mail_retries has given up". Up to eight mails are sent at a time, and eight more tried again. A relay that's down or refuses the login gets the same treatment, so a large campaign's mail can make many failed logins.
