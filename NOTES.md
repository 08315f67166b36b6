# Notes

## Open questions
None.

## Rules that must always hold
The count
- Every version ordered has a backer and meets its minimum. One with spares is ordered at exactly its
  minimum.
- Nobody gets a version that they didn't list.
- Nobody gets a lower choice, or nothing, when one that they ranked higher is being made.
- The factory order has exactly one unit for each backer who gets a version, plus its spares, and no
  version twice.
- A version that's the first choice of enough backers is always made.
- An allowance never leaves a backer worse off. Each gets what they'd get with an allowance of 0, or
  something that they like better.
- The order's spares never exceed the allowance at closing, or the number of backers who'd have got
  nothing without it and now get a version.

Orders
- A creator can always get their order and every backer who gets a version, each exactly once, up to
  500,000 backers and however long the names and addresses are. Nobody else can get that list.

Allowances
- Nobody but its creator can change an allowance, or learn more of it than the order implies.
- An allowance locks at the closing time, even if the count runs late, and on a call-off.

Rankings
- Nobody sees a ranking but the backer who made it: not the creator, and not staff.
- A count saves and shows only the order, and never its rounds or the rescues that it tried.
- Only a backer can make or edit their own ranking, and they have one for each campaign. It's only
  removed when they withdraw it, or staff discard it.
- Only staff can discard rankings, and only those of a disabled account that they may enable. No other
  account's ranking changes.
- Discarding never reaches a campaign that has closed or been called off.
- Discarding tells staff nothing of what a ranking listed.
- A ranking lists at least one of the campaign's versions, and none twice.
- Rankings lock at the closing time, even if the count runs late, and on a call-off. Staff can't
  discard one that's locked.
- A creator can't back their own campaign.

Campaigns
- Only its creator can see, edit, launch or delete a draft.
- Nobody who has 500 campaigns can add another.
- What's offered never changes after launch: the words, the versions, the prices and the minimums.
- Only its creator can postpone a campaign or close it early. Only they or staff can call it off.
- Once its closing time has come, a campaign can only end by being counted, even if it's taken down.
- A campaign that has been counted or called off never changes again, except that staff can take it
  down and put it back.
- Disabling an account leaves none of its campaigns taking rankings, even after a crash.

Invitations
- No unused invitation outlasts its sender's being disabled or demoted, even after a crash. That leaves
  out those from a release that didn't record senders, until they're sent again.

Takedowns
- While a campaign is taken down, nothing that its creator wrote in it reaches anyone but staff, its
  creator and its backers.
- Only staff can take a campaign down or put it back. Neither changes an offer, a ranking or a counted
  order, or shows staff a ranking.

## Who may do what
| Who | May |
|-|-|
| A visitor | See launched campaigns that aren't taken down, how many backers each has, and their results |
| Anyone signed in | Also back other people's campaigns, and create their own |
| A backer | See their own ranking and their own result |
| A creator | See and set their campaign's allowance. After closing, see the name, email address and version of each backer who gets one |
| Staff and admins | Call off an open campaign, take down or put back any launched one, manage accounts, and discard the rankings of a disabled one that they may enable |

## Other rules that a user would notice
- Each backer stands for one unit. Prices are shown, but the app takes no payments.
- One account is one backer. ann+1@example.com is another account than ann@example.com, so one person
  can back many times, and a creator can lift their own version over its minimum, unless staff disable
  those accounts and discard their rankings before closing.
- "Furthest short" is in units: 90 of 100 is further short than 2 of 10. Of two that are equally
  short, the one with fewer backers goes, and then the one that the creator listed later.
- A dropped version only comes back by a rescue. So with an allowance of 0 it stays out, even if it's
  nearly everyone's second choice and would need no spares. Creators are warned of that.
- An allowance is the most spares that a creator will buy, over all of a campaign's versions: a whole
  number from 0 to 1,000,000. It starts at 0, also in a copy and in a campaign from an earlier release.
  It isn't part of the offer, so it can go up or down in a draft or while the campaign is open.
- With an allowance above 0, the count goes on to try each version that isn't being made. It adds that
  one, and gives every backer their highest choice. A version that's left with no backers isn't made,
  and any other that's short needs spares. The rescue qualifies if the whole order's spares fit the
  allowance, at least one more backer gets a version, and it adds no more spares than such backers.
- Of the rescues that qualify, the one that adds the most backers is carried out. In a tie it's the one
  whose whole order needs fewer spares, and then the one listed earlier. That repeats until none does.
- A rescue only counts the backers who'd otherwise get nothing, so a second choice can cost a backer
  their first. The ballot doesn't warn of that, and asks for every version that they'd be glad to get,
  since cutting a ranking short loses a backer their version far more often than it wins their first.
- A version's quantity is its backers plus its spares, and anyone who sees the result sees both the
  quantity and the spares. Sales and the list of backers leave spares out. The factory's spreadsheet
  and the printed order have them in their quantities, and don't tell them apart.
- The order's screen lists backers a page at a time, and its search, filter and sort cover them all. A
  sort goes by about the first 160 bytes of a name or an address. Their spreadsheet is always one file.
- The question before closing early states the allowance. If that has changed since, on another
  device, the campaign isn't closed. Once it's locked, its creator can still see it.
- Nobody sees a version's total before closing. Afterward the factory order is public. It can imply a
  little about a ranking: if only one version is made, each backer who gets nothing didn't list it.
  Its spares imply that the allowance was at least that many.
- A creator may close early, and backers are told so where they rank.
- There's no limit on a campaign's backers. README.md says how many it's meant for.
- An account may make 2,000 changes in a day. Its 500 campaigns include drafts, and launched ones
  can't be deleted, so they count for good. Someone with many accounts can still fill the server.
- The 2,000 changes bind staff too, even for a takedown. Disabling a fake account and discarding its
  rankings takes two, so each of the staff can clear at most 1,000 in a day.
- Two accounts may have the same name, and backers are shown nothing else of a creator. So anyone can
  launch a campaign under another creator's name.
- A campaign has 2 to 24 versions, with different names. Case, spacing and invisible characters don't
  make a name different, but a letter from another alphabet does, even if it looks the same.
- A version's name is refused if nothing in it is visible, or if it has a blank Braille cell (U+2800), a
  Hangul filler (U+115F, U+1160, U+3164, U+FFA0) or a direction override (U+202D, U+202E). A draft or a
  copy that already has one can be opened and mended, but not launched. Launched campaigns keep theirs.
- A closing time is at most a year from when it's set. It can be moved later, again and again, but
  not earlier.
- A campaign that's called off makes nothing and leaves the public lists. Its address still works.
- A takedown needs a reason, of up to 500 characters. An open campaign is also called off, with that
  reason and the usual mail. Taking down any other sends no mail, and nor does putting one back.
- A campaign that's taken down leaves the public lists. Staff, its creator and its backers see what
  they did before, with a notice that gives the reason, and the order and its downloads still work.
  Anyone else is told only that staff took it down. Someone who withdrew their ranking isn't a backer.
- A creator whose counted campaign is taken down still gets its backers' names and addresses, unless
  they're disabled too.
- No list shows staff what's taken down, so they need a campaign's address to put it back. One that
  was called off stays called off, and anyone can then read the reason that it was called off with.
- To change a takedown's reason, staff put the campaign back and take it down again.
- Staff may put back their own campaign, even if an admin took it down.
- A creator can copy a finished campaign to a new draft. Its backers aren't copied. They may copy one
  that's taken down, and once the copy is launched its words are public until staff take it down too.
- Backers and the creator are emailed when a campaign is counted or called off. If the relay refuses
  that mail or puts it off, whatever it answers, it's tried again within an hour, and then at least
  daily until seven days have passed. Then it's given up, and the log says so. Waiting mail survives a
  restart, and holds up no other.
- A code to join, or a link to choose a password, is still given up at an answer that reads as final.
  Whoever wanted it can ask again.
- A new release doesn't start if a saved order disagrees with its campaign's rankings, or has more
  spares than its allowance.
- The People screen shows 50 accounts at a time, newest first. Staff can search them all by any part of
  a name or an address, ignoring case and accents, and can list just the staff, admins and people whose
  invitations are unused. The search and the page are in the address, and stay after an action.
- Disabling an account, or lowering its role, deletes its unused invitations as "Delete" does, without
  asking. Those who've accepted stay, and enabling or promoting the sender brings none back.
- An invitation belongs to whoever sent it last, even if someone else has changed its role since.
- Disabling an account calls off its open campaigns, as by staff, with the reason "Its creator's
  account was disabled." If there are any, the People screen first asks, and says how many. One that's
  launched while it asks is called off too. Enabling the account reopens none.
- A disabled account's drafts and ended campaigns stay, and its rankings count unless staff discard
  them. A campaign of theirs whose closing time has come is counted.
- While a creator is disabled, nobody can open their orders, though their backers are still told which
  version they're getting.
- "Discard rankings", on the People screen, deletes a disabled account's rankings of open campaigns, all
  at once. It's then no longer a backer of those, so it gets no version and none of their mail. Nobody
  is mailed about it. Enabling the account brings none back, though it can back those campaigns again.
- Discarding asks first, and says how many rankings will go, or that there are none. It names no
  campaign, and doesn't count those that are locked. If the number has changed by the time that staff
  agree, nothing is discarded. Only someone who may discard them is told the number.
- A fake account that's found after closing stays in the order and the creator's list. A creator can
  close early at any moment, so staff may get no chance to discard it.
- Staff may discard a ranking of a campaign that they created themselves. By disabling, discarding and
  enabling, they can remove a real backer, who isn't told. Each campaign's number of backers is public,
  so staff can see which ones that account backed.
- On a server whose memory is nearly full, disabling someone with many large open campaigns can be
  refused, and then nothing changes. Staff can stop those one at a time first.
- One change can delete about 200,000 invitations, which take 100 days to send. Disabling or demoting
  someone who has more unused is refused, until staff have deleted the rest.
- If an earlier release disabled an account, its campaigns stay open until staff stop them.
