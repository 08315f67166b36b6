# Notes

## Open questions
None.

## Rules that must always hold
The count
- Every version ordered has a backer and meets its minimum. One with spares is ordered at exactly its
  minimum.
- Nobody gets a version that they didn't list.
- Nobody gets a lower choice, or nothing, when one that they ranked higher is being made.
- The factory order has exactly one unit for each backer who gets a version, plus its spares, and no
  version twice.
- A version that's the first choice of enough backers is always made.
- An allowance never leaves a backer worse off. Each gets what they'd get with an allowance of 0, or
  something that they like better.
- The order's spares never exceed the allowance at closing, or the number of backers who'd have got
  nothing without it and now get a version.

Orders
- Unless their account is disabled, a creator can always get their order and every backer who gets a
  version, each exactly once, up to 500,000 backers and however long the names and addresses are.
  Nobody else can get that list, so while its creator is disabled nobody can.

Allowances
- Nobody but its creator can change an allowance, or learn more of it than the order implies.
- An allowance locks at the closing time, even if the count runs late, and on a call-off.

Rankings
- Nobody sees a ranking but the backer who made it: not the creator, and not staff, even when they
  discard it or take its campaign down.
- A count saves and shows only the order, and never its rounds or the rescues that it tried.
- Only a backer can make or edit their own ranking, and they have one for each campaign. It's only
  removed when they withdraw it, or staff discard it.
- Staff can only discard the rankings of a disabled account that they may enable. No other account's
  ranking changes.
- A ranking lists at least one of the campaign's versions, and none twice.
- Rankings lock at the closing time, even if the count runs late, and on a call-off. Staff can't
  discard one that's locked.
- A creator can't back their own campaign.

Campaigns
- Only its creator can see, edit, launch or delete a draft.
- Nobody who has 500 campaigns can add another.
- What's offered never changes after launch: the words, the versions, the prices and the minimums.
- Only its creator can postpone a campaign or close it early. Only they or staff can call it off.
- Once its closing time has come, a campaign can only end by being counted, even if it's taken down or
  its creator is disabled.
- A campaign that has been counted or called off never changes again, except that staff can take it
  down and put it back.

Takedowns
- While a campaign is taken down, nothing that its creator wrote in it reaches anyone but staff, its
  creator and its backers.
- Only staff can take a campaign down or put it back. Neither changes an offer, a ranking or a counted
  order.

Disabling and demoting
- Disabling an account leaves none of its campaigns taking rankings, and neither disabling nor demoting
  leaves any of its unused invitations, even after a crash. That leaves out accounts that an earlier
  release disabled, and invitations from one that didn't record senders, until they're sent again.

## Other rules that a user would notice
| Who | May |
|-|-|
| A visitor | See launched campaigns that aren't taken down, how many backers each has, and their results |
| Anyone signed in | Also back other people's campaigns, and create their own |
| A creator | After closing, see the name, email address and version of each backer who gets one |
| Staff | Invite, disable and enable members |
| An admin | Also give roles, and demote or disable anyone but themselves |

Offers and campaigns
- A campaign's versions have different names. Case, spacing and invisible characters don't make a name
  different, but a letter from another alphabet does, even if it looks the same.
- A version's name is refused if nothing in it is visible, or if it has a blank Braille cell (U+2800), a
  Hangul filler (U+115F, U+1160, U+3164, U+FFA0) or a direction override (U+202D, U+202E). A draft or a
  copy that already has one can be opened and mended, but not launched. Launched campaigns keep theirs.
- A closing time is at most a year from when it's set. It can be moved later, again and again, but
  not earlier.
- A creator may close early, and backers are told so where they rank. The question before that states
  the allowance, and if that has changed since, on another device, the campaign isn't closed.
- A campaign that's called off makes nothing and leaves the public lists. Its address still works.
- A creator can copy a finished campaign to a new draft, without its backers or its allowance. That
  goes for one that's taken down too, and the copy is public once it's launched.
- Backers are shown nothing of a creator but their name, which two accounts may share.

The count and its rescues
- "Furthest short" is in units: 90 of 100 is further short than 2 of 10. Of two that are equally
  short, the one with fewer backers goes, and then the one that the creator listed later.
- A dropped version only comes back by a rescue. So with an allowance of 0 it stays out, even if it's
  nearly everyone's second choice and would need no spares. Creators are warned of that.
- An allowance covers all of a campaign's versions, and is a whole number from 0 to 1,000,000. It starts
  at 0, also in a campaign from an earlier release. It can go up or down until it locks, and its creator
  can see it afterward.
- With an allowance above 0, the count goes on to try each version that isn't being made. It adds that
  one, and gives every backer their highest choice. A version that's left with no backers isn't made,
  and any other that's short needs spares. The rescue qualifies if the whole order's spares fit the
  allowance, at least one more backer gets a version, and it adds no more spares than such backers.
- Of the rescues that qualify, the one that adds the most backers is carried out. In a tie it's the one
  whose whole order needs fewer spares, and then the one listed earlier. That repeats until none does.
- A rescue only counts the backers who'd otherwise get nothing, so a second choice can cost a backer
  their first. The ballot doesn't warn of that, and asks for every version that they'd be glad to get,
  since cutting a ranking short loses a backer their version far more often than it wins their first.

The order
- Nobody sees a version's total before closing. Afterward its quantity and its spares are public. They
  can imply a little about a ranking: if only one version is made, each backer who gets nothing didn't
  list it. The spares imply that the allowance was at least that many.
- Sales and the list of backers leave spares out. The factory's spreadsheet and the printed order have
  them in their quantities, and don't tell them apart.
- The order's screen lists backers a page at a time, and its search, filter and sort cover them all. A
  search finds those who match all of its words, ignoring case and accents. A sort goes by about the
  first 160 bytes of a name or an address. Their spreadsheet is always one file.
- In a spreadsheet, a ' is put before any text that could run as a formula or be changed as a number.

Mail
- Backers and the creator are emailed when a campaign is counted or called off. If the relay doesn't
  take that mail, it's tried again within an hour, and then at least daily until it's given up. Waiting
  mail survives a restart, and holds up no other.

Takedowns
- A takedown needs a reason, of up to 500 characters. An open campaign is also called off, with that
  reason and the usual mail. Taking down any other sends no mail.
- A campaign that's taken down leaves the public lists. Staff, its creator and its backers see what
  they did before, including the order and its downloads, with a notice that gives the reason. Anyone
  else is told only that staff took it down. Someone who withdrew their ranking isn't a backer.
- Any of the staff can put a campaign back, even their own, which sends no mail. They need its address,
  since no list shows what's taken down. One that was called off stays so, and anyone can then read why.
  To change a takedown's reason, they put it back and take it down again.

Accounts
- The People screen shows 50 accounts at a time, newest first. Staff can search them all by any part of
  a name or an address, ignoring case and accents, and can list just the staff, admins and people whose
  invitations are unused. The search and the page are in the address, and stay after an action.
- An invitation belongs to whoever sent it last, even if someone else has changed its role since. When
  its sender is disabled or demoted, an unused one goes as it does by "Delete", without a question.
  Those who've accepted stay.
- Disabling an account calls off its open campaigns, as by staff, with the reason "Its creator's
  account was disabled." If there are any, the People screen first asks, and says how many. One that's
  launched while it asks is called off too. Its drafts, ended campaigns and rankings stay, and its
  backers keep their results.
- "Discard rankings" deletes a disabled account's rankings of open campaigns, all at once, even those
  of the staff's own campaigns. It's then no longer a backer of those, so it gets no version and none of
  their mail. Nobody is told, but their public numbers of backers drop.
- Discarding asks first, and says how many rankings will go, or that there are none. It names no
  campaign. If the number has changed by the time that staff agree, nothing is discarded. Only someone
  who may discard them is told the number.
- Enabling or promoting an account brings back no campaign, invitation or ranking. It can back the
  same campaigns again.
- Disabling someone is refused, and nothing changes, if the server's memory is too full to call off
  their campaigns. Disabling or demoting them is also refused if they have over about 200,000 unused
  invitations. Staff can first stop or delete those one at a time.
