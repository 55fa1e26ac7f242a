# Notes

README.md defines the words that these rules use, such as *open*, *overlap* and *needs a guide*.

## Rules that always hold
1. A suggested guide can match both my pace and my distance.
2. I'm only offered a guide who is on my list and has ticked that run.
3. Of those, I'm offered first the one I ran with longest ago.
4. Nobody is in two pairs on one run, even by switching sides, or becomes paired on two runs that overlap. So nobody can take a guide that I've confirmed, I'm not offered one who is paired on either run, and I'm offered nobody while I'm paired on the other.
5. Only I can confirm my guide, or change my list, pace, distance, ticks and card. Not even a captain can, and an introduction changes neither my list nor my guide until I accept it.
6. I'm never introduced to a guide whom I've turned down, or who can't match me.
7. Only a captain can let someone in, schedule a run or record one.
8. Unless he's a captain, a guide is never told whose list he's on, that he's been taken off one, who asked for a guide, or that he was introduced or turned down.
9. My card is only shown to my partner on a coming run.
10. A canceled or recorded run stays closed, and its pairs stay as they were.
11. While a run is open, my partner and I are a runner and a guide, and each is shown the other. Until it closes, I'm told if my guide pulls out, leaves or stops being able to match me.
12. My pairing never ends without my knowing, even if I'm disabled. If my partner's change ends it, I get one notice and one email, which say why as far as rule 8 allows. The email differs for a disabled account, as said below.
13. My ticks and list never end a pairing without my agreeing, and agreeing covers only a pairing that the page showed.
14. Of my emails about a run's move or cancellation, or my pairing on it, the last that the relay accepts is the latest news that I was told, and one person's stalled mail doesn't hold up mine. News of a move says which run moved, and where and when it now meets. A move isn't emailed to someone who has unticked the run, is disabled or made the move, so their last email may give an old time.
15. No member is renamed, and nobody is invited or let in, under the name of someone else who has been let in or invited, even if they're disabled.
16. A button that I knew as "Disable account" never enables anyone.
17. From 320 pixels wide with a font size up to 24, and from 360 with one up to 32, I can see and press every main link and Sign out, they keep nothing from being read, and no screen scrolls sideways.

| Who | May see | May do |
|-|-|-|
| A visitor | The sign-in form | Join |
| Someone waiting to be let in | Their own profile | Fill it in |
| A runner | The runs, each guide's name and limits, their own list, with the name of anyone on it who isn't guiding, their outings, requests and introductions, and the card of a guide they've confirmed | Tick runs, change their list, confirm or release a guide, ask for one, and answer an introduction |
| A guide | The runs, how many runners within their limits still need a guide, and the pace, distance, card and shared outings of a runner who has confirmed them | Tick runs, and pull out of one |
| A captain | Also every profile, pairing, request, introduction and email address, the current guides on each list, and whom each runner has turned down, but no card beyond a partner's | Also let people in, invite and disable them, introduce guides, and schedule, cancel and record runs |
| An admin | What a captain sees | Also give roles |

A captain or an admin can be a runner or a guide as well.

## Other rules
### People
- A pace is from 2:00 to 20:59 per km, and a distance from 0.5 to 100 km. A group run has no distance of its own.
- A name that's taken is refused with the advice to add a surname. People who already share a name can keep it. An admin that ADMIN_EMAIL adds is "Admin", or if that's taken, "Admin 2" and so on.
- A person is a runner or a guide, and can switch. Their ticks stay if they do. Someone in a pair on a run that's under way has to wait, or pull out first.
- A listed guide who is disabled or has become a runner is shown to the runner as "Not guiding at present", with no reason or pace. They can be taken off, but not put back until they guide again.
- Disabling an account ends its coming pairings. Enabling it brings back its ticks and its place on lists, but not those pairings.
- An account's dialog keeps the "Disable account" or "Enable account" that it opened with. If someone else has done that meanwhile, pressing it changes nothing, and the message still says that the account is disabled, or enabled.

### Runs
- A run is in the time zone that its form showed, which the captain can change before adding it. That starts as the zone of the latest-starting run that isn't canceled, or else the device's.
- A run's first day is within a year, and it can repeat weekly for up to 26 weeks. Two runs can't start at the same moment, or show the same day and time.
- A run's time, place and words can change until it starts, and its ticks and pairings stay. A record can be corrected.
- Anyone may tick two runs that overlap. Someone who is paired on one isn't counted or shown as free on the other, where a runner's page and the captain's give the first run's time.
- A confirmation that would break rule 4 by an overlap is refused with the other run's time, and a move with the people's names. Pairs that already overlap only block a move that adds an overlap.

### Pairings
- A guide who has never run with the runner is offered first.
- If two runners are offered the same guide, the first to confirm gets them. The hint leaves the choice to the runner, and doesn't say whose only guide it is, or how many people's.
- The page tells runners that captains can read their lists.
- A guide has no say in who confirms them, except by pulling out. They're emailed each time that they're confirmed or released, with no limit.
- Confirming a guide also ticks the run for the runner. To change guide, she releases one and then confirms another.
- If a cleared tick or a change of list would end a pairing that the page didn't show, it's refused with the run's day and time. The page then shows that pairing, and the person can press again. The Guides screen shows each guide's next pairing with the runner, and counts the later ones.
- Someone who agrees to a change of profile that ends pairings is asked again if the runs at stake have changed since.
- Once a run has started, a change of pace, distance, list or account leaves its pairs alone, so that they can be recorded. Releasing a guide or pulling out still ends one.
- On a run that's under way, a runner is warned while her guide is disabled or can't match her, whichever of the two changed, and he's warned while she's disabled. The warning replaces "is guiding you" or "You're guiding", comes with one notice and one email, and gives no reason. It and the notice go when it stops being true. The captain's screen marks the pair "Warned", and lists it even if the runner is disabled.

### Notices and email
- People are told when they're let in, when their partner makes or ends their pairing or is disabled, and when a run they've ticked moves or is canceled.
- The news of a move names the run by the time that it had just before that change, even if only its place changed.
- The second sentence of the news of an ending gives the first of these reasons that's true: the partner "isn't guiding" or "isn't running at present" (for switching sides and for being disabled), "has changed their limits" (a guide) or "their pace or distance" (a runner), "has pulled out of this run", or "has chosen to change guide". A guide who is taken off a list reads that last, even if he's a captain.
- A reason stays as written, even if the change is undone or the run moves. A disabled person's emails and the news of one's own disabling give none.
- A newer notice about the same thing replaces the older. A run's notices follow it if it moves, give way to the news if it's canceled, and go an hour after its start. Notices of requests and introductions never replace news of a pairing or a move.
- A notice that has gone or been dismissed is no longer emailed. But dismissed news of a move, a cancellation or a pairing is, if it followed other such news of that run, since it may correct an earlier email.
- Someone whose coming pairings end as they're disabled gets one email with those runs' days and times, and no partner or place. They get the same kind of email if, while they're disabled, their partner ends a pair that stood after the start, or news of an earlier ending is still to be mailed.
- Once they're enabled, they're told of each pairing that ended and of any change to a run they've ticked, and every notice that they still have is emailed.

### Finding a guide
- A request stands, on the runner's page and the captain's, until she stops needing a guide or the run starts, even if the run moves to over 168 hours away. Asking again meanwhile does nothing. Once it has ended, she may ask afresh as often as she likes.
- As she asks, each guide who can match her, has never ticked that run and isn't paired on one that overlaps it is told, without her name. Her list and whom she has turned down play no part. He's asked once per run, and his notice goes when he ticks, but not when the request ends. A guide who only qualifies later isn't asked until there's a new request.
- The other captains and admins are told with her name, unless they're disabled or haven't accepted their invitation. That notice goes, with no further email, once she no longer needs a guide on that run, even after the start. Someone who stops being a captain loses those notices.
- While her request stands, she's told whenever someone else's change takes her from no offers to some. That notice goes once she has no offers or needs no guide, even after the start.
- A runner is told of an introduction with the captain's name and the guide's, and is shown his limits after any offers, with no card. He isn't reserved for her.
- She has one introduction per run, and a new one replaces it. A captain who repeats their own changes nothing. If the guide is being introduced to another runner, the refusal names her.
- An introduction that has ended doesn't come back. Its notice goes with no email, and a late answer is refused.
- A guide who is turned down stays so on every run, and neither Cover nor a run's screen proposes him to a captain.

### The page
- In a window under 22 times the browser's font size across, or a phone's that is under that in height, the main links are at the top and scroll away with the page. Other phone windows keep them in a bar at the bottom.
