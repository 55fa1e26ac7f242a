# Reviews

## 9 January 2027, of 769ad5f
Four bugs were found. None breaks SPEC.md's three rules, or loses data.

**What was tried**
- Scenes with the real page: two runs on one day, recording and editing by two captains at once, old dialogs, a page left open as a run starts and closes, going offline, odd names, distances and phone numbers, disabling and enabling, changing the first admin, mail outages, and screens 320 pixels wide.
- The built server, with a real mail relay: a stranger and a guide calling what isn't theirs, nine confirmations at once, refused and deferred addresses among good ones, and a restart with mail waiting.
- 40 runners, 80 guides, 156 runs and 3,120 pairings. The slowest screen was the captain's Schedule, at 0.33 s.
- No screen reader was tried.

In the cases below, Rae lists Gus and Fay, and has confirmed Gus for Saturday 6 March at 9:00.

### Bugs, worst first
1. **The news of a move doesn't say which of a day's runs has moved.**
   - Input: there's also a run at 11:00 that Saturday, at the same place, and Rae ticks it. A captain moves that one to 10:00.
   - Right answer: she can tell that the 11:00 run has moved, and the 9:00 run hasn't. NOTES.md allows ticking both, and says that she's told when a run she has ticked moves.
   - What happened: her notice and email say only "The run on Saturday 6 March now meets at 10:00 am at the north gate." Moving the 9:00 run to 10:00 instead gives the very same words. Going by the email, she may come an hour after her guide.
2. **Cover says that a runner's list is empty when it isn't.**
   - Input: Rae takes Fay off her list, and a captain disables Gus and opens Cover.
   - Right answer: Gus is shown on her list, as not guiding at present, as her own Guides screen shows him. NOTES.md says that a captain sees every list.
   - What happened: "On their list" says "Nobody yet". It says the same if she keeps Fay, and Fay becomes a runner. Gus is still listed, and is offered to her again once he's enabled.
3. **The link to call a partner has the wrong number if it's written with 00 and (0).**
   - Input: Gus saves "0049 (0)30 123456" or "0044 (0)7700 900123" on his card.
   - Right answer: the 0 in brackets isn't dialed after a country's code, as it isn't for "+44 (0)7700 900123".
   - What happened: Rae's links are `tel:0049030123456` and `tel:004407700900123`.
4. **Two members can have one Turkish name in different capitals.**
   - Input: Gus renames himself "Işık", and Fay renames herself "IŞIK", which is that name in capitals.
   - Right answer: the second is refused. README.md says that two people can't take the same name, "whatever their capitals and spaces".
   - What happened: both were accepted. Once she has released Gus, Rae is offered "Işık" and "IŞIK".

### For the owner to decide
Each was seen, and could hurt someone, though it may be meant.
- **Recording a run at its start frees its guides.** At 9:05 a captain records that Rae ran with Gus. Ron, who has asked for a guide at 9:30, is told that one is free, and can confirm Gus, who is still out with Rae. The run also leaves Rae's page, and Gus's phone number with it.
- **A run has no length.** Gus can guide Rae for 21.1 km from 9:00, and be offered to Ron and confirmed at 10:00.
- **A guide can pass for another.** Fay can rename herself "Gus" with a zero-width space or a soft hyphen in it, and Rae is offered two guides who look the same. If Gus becomes "Gus Hill", Fay can be plain "Gus". Rae isn't told of either rename.
- **Any member can read a free guide's card,** by becoming a runner, listing him, confirming him and releasing him. He only gets the usual two emails.
- **An email can be dropped for good.** If the relay refuses Rae's address once with a 550, or is down for 74 hours, the news that Gus has pulled out is never mailed, even if the run is still to come. Her notice stays, and the log has the failure.
- **A run's time zone is only shown while it's being added.** A run added in Europe/Berlin by mistake doesn't say so on the runner's page, the captain's screen or the form to edit it.
- **A past run that was never recorded counts as an outing** for suggestions, though NOTES.md only says so of "a pairing that's still to come". On 11 March, Rae is offered Fay ahead of Gus because of 6 March, whether or not they ran.
- **Schedule only links to the latest 20 closed runs,** counting canceled ones. An older record can't be corrected without its address.
- **A guide can guess that he's off a list.** If Rae had confirmed him on two runs, both notices come at once. This is the open question in NOTES.md.

Three gaps that the owner has already settled were seen to be as stated. A guide isn't warned if his runner outgrows his limits after the start. Asking afresh emails the captains each time. And after the clock is set back past a start, a runner whose guide was disabled gets a server error on changing her list.

## 9 January 2027, a second review, of 8586592
The code is the same as above, so that review's findings still stand. Four more bugs were found. None breaks SPEC.md's three rules.

**What was tried**
- Scenes with the real page: ticks and lists changed on a slow or stale page, two captains on one account, invitations that are repeated, expired or disabled, ADMIN_EMAIL set to a member's address, the tables' searches, the time zone field, decimal commas, and two people sharing a browser.
- The built server in Chromium: the keyboard alone, where the focus goes, dialogs over lists that change, dark mode, forced colors, 400% zoom and large fonts.
- The built server, with a relay that stalls, with SMTP=log and with no mail settings. Data saved by c17d7f1 and by 5097769 was upgraded, and kept its pairs, cards, notices and sessions.
- Not tried: a screen reader, a real phone, and `stet deploy docker` with its backup, whose tools weren't installed.

In the cases below, Rae lists Gus and Fay, who have both ticked Saturday 6 March at 9:00.

### Bugs, worst first
1. **A guide can end a pairing without knowing, and is left with an email that says he's confirmed.**
   - Input: Gus's connection is slow, as with `:late_request(5s)`, or drops for a while. He clears "I can guide" by mistake, and ticks it again at once. Rae confirms him before those reach the server.
   - Right answer: he's asked first, as "I can't make it" asks him, or he's told that the pairing has ended. Rule 14 is "My pairing never ends without my knowing".
   - What happened: the pairing ended, and Rae was emailed that he had pulled out. Gus got no question and has no notice. His only email is "Rae has confirmed you as their guide on Saturday 6 March, 9:00 am.", and his page shows the run ticked, with no runner.
   - Likewise, if Rae confirms Gus on one device, and clears "On my list" on another that's offline and hasn't caught up, the pairing ends without the usual question, or any word of it to her.
2. **A captain who sets out to disable an account can enable it, and isn't told which she did.**
   - Input: two captains go to disable Gus. One opens "Manage Gus", and moves the focus to "Disable account". The other disables him. Three seconds later, the first presses Enter.
   - Right answer: Gus stays disabled, as both of them meant, or at the least she's told that he has been enabled.
   - What happened: her button kept the focus, and became "Enable account". Gus is active again, and can sign in and see the runs. She's told "Gus's account has been changed.", just as for disabling. Someone who isn't watching the button's label has nothing else to go by.
3. **Searching Cover for a guide finds nobody, though runners depend on him.**
   - Input: Rae's run with Gus is recorded. A captain hears that Gus will be away, and types "Gus" in the search of Cover's table.
   - Right answer: Rae's row, which shows Gus under "On their list".
   - What happened: "No results", though her tile above says "Depends on Gus". People's search also finds nothing for "Runs", "Guides" or "No profile", which its rows show.
4. **With large text, a captain's last links are off the screen.**
   - Input: a captain who also runs sets the browser's font size to 24, in a window that's 320 pixels wide, as one of 1,280 is at 400% zoom. Or the font size is 32, and the window is 360 wide.
   - Right answer: every link can be seen and pressed. README.md says that the page is written for low vision.
   - What happened: Profile is wholly past the right edge of the bottom bar, and in the second case People all but is. Neither scrolling nor focusing brings them into view. For a runner too, Sign out is past the edge, and the page scrolls sideways: it's 490 pixels wide in the first case, and 335 in a 320 window with the usual font.

### For the owner to decide
Each was seen, and could hurt someone, though it may be meant.
- **Old news can be the last email to arrive.** The relay stalls for ten seconds on one mail, while a captain moves a run to 10:00 and then corrects that to 11:00. Gus gets "11:00 am" and then "10:00 am". In the same way, "Rae has confirmed you" came after "Rae no longer needs you". Their Date headers are in the right order.
- **Nobody is told that a canceled run is back.** If a captain cancels one by mistake, or to correct its time zone, and adds it again, Rae's last email and her notice say that the run at that day and time is canceled. Her page has two runs under that heading, and she has no tick or guide on the new one.
- **A second invitation to one address replaces the first, with no warning.** Inviting Gus at the address of Cal, who hasn't accepted yet, renames Cal's account, as for a couple who share a mailbox. An admin who sends Cal's invitation again makes that captain a member, unless she chooses the role again.
- **Disabling an invited person and enabling them ends their link.** People still says "Invited", no new link is sent, and "Forgot your password?" mails nothing.
- **A card follows its owner to the other side.** If Rae becomes a guide, what she wrote under "How you like to be guided", which may be about her health, is shown to any runner who confirms her.
- **A name can put its own lines in the group's emails.** By calling the server directly, Rae can rename herself "The run is canceled.", a blank line, a link and "Rae". The email to a guide she confirms then starts with those lines.
