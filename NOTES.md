# Notes

## Open questions
The brief is silent on these. Each has the answer that the app gives today.

- **What makes a guide familiar?** They're on the runner's list, can match the runner today, and have a recorded outing with them in the last 90 days.
- **Does a pairing that's still to come count as an outing?** For a later run's suggestion, yes. Otherwise a runner who confirms three weeks at once would be offered the same guide three times. It doesn't make a guide familiar.
- **Where does a guide who has never run with the runner come?** First, since that's how a runner gains another familiar guide.
- **May a captain record a pair that the runner didn't confirm?** No. So that a swap at the meeting point can still be recorded, the runner can confirm until an hour after the start.

## Rules that always hold
1. A suggested guide can match both my pace and my distance.
2. I'm only offered a guide who is on my list, has ticked that run, and isn't guiding anyone else on it.
3. Of those, I'm offered first the one I ran with longest ago.
4. Only I can confirm my guide. Not even a captain can do it for me.
5. Only I can change my list of guides.
6. No guide is confirmed for two people on the same run, and nobody can take a guide that I've confirmed.
7. I have one guide on a run at most.
8. I'm never left counting on a guide who has pulled out, has left, or can no longer match me. The pairing ends, and I'm told.
9. Only I can change my pace, my distance, my ticks and my card.
10. Only a captain can let someone in, schedule a run or record one.
11. A guide isn't told whose list they're on, or that they've been taken off one.

| Who | May see | May do |
|-|-|-|
| A visitor | The sign-in form | Join |
| Someone waiting to be let in | Their own profile | Fill it in |
| A runner | The runs, each guide's name and limits, their own list and outings, and the card of a guide they've confirmed | Tick runs, change their list, and confirm or release a guide |
| A guide | The runs, how many runners still need a guide, their own outings, and the pace, distance and card of a runner who has confirmed them | Tick runs, and pull out of one |
| A captain | Also every profile, list, pairing and email address, but no one else's card | Also let people in, invite and disable them, and schedule, cancel and record runs |
| An admin | What a captain sees | Also give roles |

A captain or an admin can be a runner or a guide as well.
