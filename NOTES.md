# Notes

## Open questions
The brief leaves these open. Each says what the app does today.

1. **Should a dropped version ever come back?** It doesn't. The brief's count can drop a version
   that's nearly everyone's second choice before those backers reach it, and so end with nothing
   made where one version could have been. The app follows the brief, and warns creators.
2. **Is "furthest short" in units, or a share of the minimum?** In units: 90 of 100 is further short
   than 2 of 10.
3. **Which goes when two are equally short?** The one with fewer backers, and then the one that the
   creator listed later.
4. **May anyone see totals?** Not before closing, when a changing total would give away each new
   ranking. Afterward the factory order is public, but not the rounds that led to it. A creator knows
   who got which version, so the rounds could spell out a named backer's ranking however many
   backers there are. The order can still imply a little: if only one version is made, say, each
   backer who gets nothing didn't list it.
5. **May a creator close early?** Yes, and backers are told so where they rank.
6. **How many backers must a campaign hold?** There's no limit. The app has been tried with 500,000.
   With 1,000,000 the count is made on time, but the order is too large to open or download, and
   closing early is refused.
7. **How much may one account save?** 500 campaigns, including drafts, and 2,000 changes in a day.
   Launched campaigns can't be deleted, so they count for good. Someone with many accounts can still
   fill the server.
8. **Should staff be able to take a campaign down?** They can only call off one that's open, and its
   words stay at its address. A creator who launches and closes at once heads the "Decided" list, and
   nobody can remove that.
9. **Should disabling a creator call off their campaigns?** It doesn't. Each is still backed and
   counted, and its backers are told what they're getting, though nobody can open the order.
10. **Is one account one backer?** Yes. ann+1@example.com is another account than ann@example.com, so
    one person can back many times, and a creator can lift their own version over its minimum.

## Rules that must always hold
The count
- Every version ordered meets its minimum.
- Nobody gets a version that they didn't list.
- Nobody gets a lower choice, or nothing, when one that they ranked higher is being made.
- The factory order has exactly one unit for each backer who gets a version, and no version twice.
- A version that's the first choice of enough backers is always made.

Rankings
- Nobody sees a ranking but the backer who made it: not the creator, and not staff.
- A count saves and shows only the order, and never its rounds.
- Only a backer can make, change or withdraw their own ranking, and they have one for each campaign.
- A ranking lists at least one of the campaign's versions, and none twice.
- Rankings lock at the closing time, even if the count runs late.
- A creator can't back their own campaign.

Campaigns
- Only its creator can see, edit, launch or delete a draft.
- Nobody who has 500 campaigns can add another.
- What's offered never changes after launch: the words, the versions, the prices and the minimums.
- Only its creator can postpone a campaign or close it early. Only they or staff can call it off.
- Once its closing time has come, a campaign can only be counted.
- A campaign that has been counted or called off never changes again.

## Who may do what
| Who | May |
|-|-|
| A visitor | See launched campaigns, how many backers each has, and their results |
| Anyone signed in | Also back other people's campaigns, and create their own |
| A backer | See their own ranking and their own result |
| A creator | After closing, see the name, email address and version of each backer who gets one |
| Staff and admins | Call off an open campaign, and manage accounts |

## Other rules that a user would notice
- Each backer stands for one unit. Prices are shown, but the app takes no payments.
- A campaign has 2 to 24 versions, with different names. Case, spacing and invisible characters don't
  make a name different, but a letter from another alphabet does, even if it looks the same.
- A closing time is at most a year from when it's set. It can be moved later, again and again, but
  not earlier.
- A campaign that's called off makes nothing and leaves the public lists. Its address still works.
- A creator can copy a finished campaign to a new draft. Its backers aren't copied.
- Backers and the creator are emailed when a campaign is counted or called off.
- A new release doesn't start if a saved order disagrees with its campaign's rankings.
- The ranking of someone whose account is disabled still counts.
