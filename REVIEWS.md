# Reviews

## 9 January 2027, of 769ad5f
Four bugs were found. None breaks SPEC.md's three rules, or loses data.

**What was tried**
- Scenes with the real page: two runs on one day, recording and editing by two captains at once, old dialogs, a page left open as a run starts and closes, going offline, odd names, distances and phone numbers, disabling and enabling, changing the first admin, mail outages, and screens 320 pixels wide.
- The built server, with a real mail relay: a stranger and a guide calling what isn't theirs, nine confirmations at once, refused and deferred addresses among good ones, and a restart with mail waiting.
- 40 runners, 80 guides, 156 runs and 3,120 pairings. The slowest screen was the captain's Schedule, at 0.33 s.
- No screen reader was tried.

In the cases below, Rae lists Gus and Fay, and has confirmed Gus for Saturday 6 March at 9:00.

### Bugs, worst first
1. **The news of a move doesn't say which of a day's runs has moved.**
   - Input: there's also a run at 11:00 that Saturday, at the same place, and Rae ticks it. A captain moves that one to 10:00.
   - Right answer: she can tell that the 11:00 run has moved, and the 9:00 run hasn't. NOTES.md allows ticking both, and says that she's told when a run she has ticked moves.
   - What happened: her notice and email say only "The run on Saturday 6 March now meets at 10:00 am at the north gate." Moving the 9:00 run to 10:00 instead gives the very same words. Going by the email, she may come an hour after her guide.
2. **Cover says that a runner's list is empty when it isn't.**
   - Input: Rae takes Fay off her list, and a captain disables Gus and opens Cover.
   - Right answer: Gus is shown on her list, as not guiding at present, as her own Guides screen shows him. NOTES.md says that a captain sees every list.
   - What happened: "On their list" says "Nobody yet". It says the same if she keeps Fay, and Fay becomes a runner. Gus is still listed, and is offered to her again once he's enabled.
3. **The link to call a partner has the wrong number if it's written with 00 and (0).**
   - Input: Gus saves "0049 (0)30 123456" or "0044 (0)7700 900123" on his card.
   - Right answer: the 0 in brackets isn't dialed after a country's code, as it isn't for "+44 (0)7700 900123".
   - What happened: Rae's links are `tel:0049030123456` and `tel:004407700900123`.
4. **Two members can have one Turkish name in different capitals.**
   - Input: Gus renames himself "Işık", and Fay renames herself "IŞIK", which is that name in capitals.
   - Right answer: the second is refused. README.md says that two people can't take the same name, "whatever their capitals and spaces".
   - What happened: both were accepted. Once she has released Gus, Rae is offered "Işık" and "IŞIK".

### For the owner to decide
Each was seen, and could hurt someone, though it may be meant.
- **Recording a run at its start frees its guides.** At 9:05 a captain records that Rae ran with Gus. Ron, who has asked for a guide at 9:30, is told that one is free, and can confirm Gus, who is still out with Rae. The run also leaves Rae's page, and Gus's phone number with it.
- **A run has no length.** Gus can guide Rae for 21.1 km from 9:00, and be offered to Ron and confirmed at 10:00.
- **A guide can pass for another.** Fay can rename herself "Gus" with a zero-width space or a soft hyphen in it, and Rae is offered two guides who look the same. If Gus becomes "Gus Hill", Fay can be plain "Gus". Rae isn't told of either rename.
- **Any member can read a free guide's card,** by becoming a runner, listing him, confirming him and releasing him. He only gets the usual two emails.
- **An email can be dropped for good.** If the relay refuses Rae's address once with a 550, or is down for 74 hours, the news that Gus has pulled out is never mailed, even if the run is still to come. Her notice stays, and the log has the failure.
- **A run's time zone is only shown while it's being added.** A run added in Europe/Berlin by mistake doesn't say so on the runner's page, the captain's screen or the form to edit it.
- **A past run that was never recorded counts as an outing** for suggestions, though NOTES.md only says so of "a pairing that's still to come". On 11 March, Rae is offered Fay ahead of Gus because of 6 March, whether or not they ran.
- **Schedule only links to the latest 20 closed runs,** counting canceled ones. An older record can't be corrected without its address.
- **A guide can guess that he's off a list.** If Rae had confirmed him on two runs, both notices come at once. This is the open question in NOTES.md.

Three gaps that the owner has already settled were seen to be as stated. A guide isn't warned if his runner outgrows his limits after the start. Asking afresh emails the captains each time. And after the clock is set back past a start, a runner whose guide was disabled gets a server error on changing her list.
