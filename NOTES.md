# Notes

## Open questions
1. **May a creator copy a campaign that's taken down?** They can, as with any that has ended, since
   they could type its words again anyway. The copy is a new campaign, so once it's launched those
   words are public until staff take it down too. Disabling the account stops that.
2. **May staff put back their own campaign?** They can, even if an admin took it down. An admin would
   have to demote them first.

## Rules that must always hold
The count
- Every version ordered meets its minimum.
- Nobody gets a version that they didn't list.
- Nobody gets a lower choice, or nothing, when one that they ranked higher is being made.
- The factory order has exactly one unit for each backer who gets a version, and no version twice.
- A version that's the first choice of enough backers is always made.

Rankings
- Nobody sees a ranking but the backer who made it: not the creator, and not staff.
- A count saves and shows only the order, and never its rounds.
- Only a backer can make, change or withdraw their own ranking, and they have one for each campaign.
- A ranking lists at least one of the campaign's versions, and none twice.
- Rankings lock at the closing time, even if the count runs late.
- A creator can't back their own campaign.

Campaigns
- Only its creator can see, edit, launch or delete a draft.
- Nobody who has 500 campaigns can add another.
- What's offered never changes after launch: the words, the versions, the prices and the minimums.
- Only its creator can postpone a campaign or close it early. Only they or staff can call it off.
- Once its closing time has come, a campaign can only end by being counted, even if it's taken down.
- A campaign that has been counted or called off never changes again, except that staff can take it
  down and put it back.
- Disabling an account leaves none of its campaigns taking rankings, even after a crash.

Takedowns
- While a campaign is taken down, nothing that its creator wrote in it reaches anyone but staff, its
  creator and its backers.
- Only staff can take a campaign down or put it back. Neither changes an offer, a ranking or a counted
  order, or shows staff a ranking.

## Who may do what
| Who | May |
|-|-|
| A visitor | See launched campaigns that aren't taken down, how many backers each has, and their results |
| Anyone signed in | Also back other people's campaigns, and create their own |
| A backer | See their own ranking and their own result |
| A creator | After closing, see the name, email address and version of each backer who gets one |
| Staff and admins | Call off an open campaign, take down or put back any launched one, and manage accounts |

## Other rules that a user would notice
- Each backer stands for one unit. Prices are shown, but the app takes no payments.
- One account is one backer. ann+1@example.com is another account than ann@example.com, so one person
  can back many times, and a creator can lift their own version over its minimum.
- "Furthest short" is in units: 90 of 100 is further short than 2 of 10. Of two that are equally
  short, the one with fewer backers goes, and then the one that the creator listed later.
- A dropped version never comes back, even if it's nearly everyone's second choice and nothing else
  is made. Creators are warned of that.
- Nobody sees a version's total before closing. Afterward the factory order is public. It can imply a
  little about a ranking: if only one version is made, each backer who gets nothing didn't list it.
- A creator may close early, and backers are told so where they rank.
- There's no limit on a campaign's backers. README.md says how many it's meant for.
- An account may make 2,000 changes in a day. Its 500 campaigns include drafts, and launched ones
  can't be deleted, so they count for good. Someone with many accounts can still fill the server.
- A campaign has 2 to 24 versions, with different names. Case, spacing and invisible characters don't
  make a name different, but a letter from another alphabet does, even if it looks the same.
- A closing time is at most a year from when it's set. It can be moved later, again and again, but
  not earlier.
- A campaign that's called off makes nothing and leaves the public lists. Its address still works.
- A takedown needs a reason, of up to 500 characters. An open campaign is also called off, with that
  reason and the usual mail. Taking down any other sends no mail, and nor does putting one back.
- A campaign that's taken down leaves the public lists. Staff, its creator and its backers see what
  they did before, with a notice that gives the reason, and the order and its downloads still work.
  Anyone else is told only that staff took it down. Someone who withdrew their ranking isn't a backer.
- No list shows staff what's taken down, so they need a campaign's address to put it back. One that
  was called off stays called off, and anyone can then read the reason that it was called off with.
- To change a takedown's reason, staff put the campaign back and take it down again.
- A creator can copy a finished campaign to a new draft. Its backers aren't copied.
- Backers and the creator are emailed when a campaign is counted or called off.
- A new release doesn't start if a saved order disagrees with its campaign's rankings.
- Disabling an account calls off its open campaigns, as by staff, with the reason "Its creator's
  account was disabled." If there are any, the People screen first asks, and says how many. One that's
  launched while it asks is called off too. Enabling the account reopens none.
- A disabled account's drafts and ended campaigns stay, and its rankings still count. A campaign of
  theirs whose closing time has come is counted.
- On a server whose memory is nearly full, disabling someone with many large open campaigns can be
  refused, and then nothing changes. Staff can stop those one at a time first.
- If an earlier release disabled an account, its campaigns stay open until staff stop them.
