# Reviews

## 2027-01-08, of 2e619bd
The names are those of the tests' family. Ama hosts, to Akosua's descendants and their spouses.

**Tried in scenes:** stale and doubled edits, take-downs and acknowledgments; lost replies and reloads; drafts after a sign-out, an expired session and on a shared device; namesakes; people who pass on or are removed mid-post; odd addresses and searches; a gathering on 9999-12-31; and relay outages of up to 80 hours. **On the built server,** with a local mail relay and Chromium: a visitor, 40 races of acknowledgments, a release and two take-downs, a kill with mail waiting, refused mail, the longest text on a phone, and 1,000 relatives with 50 groups, where no screen took over 1.3 s. Nobody saw a post out of turn, and no saved data was lost.

### Bugs
1. **A guest's last mail can say that a gathering has moved, after it has been called off.**
   - Input: the news of a gathering has gone out. The mail relay is down for a minute, during which Ama changes the venue. The relay comes back, and she unticks the gathering and saves.
   - Right answer: the call-off is the last that a guest hears of the gathering. The ticket is there so that nobody travels to one that's off, and NOTES.md drops a waiting call-off for the same reason, the other way round.
   - What it did: on the built server, all three guests got "A family gathering has been called off" and then "A family gathering's place has changed", which reads as if it's back on. In a scene, with a new date in place of the venue, Kojo got the call-off and then "Family news", the mail that the ticket says "sounds like another invitation".
2. **With 51 groups, the host is told that the audience is empty.** This one is small.
   - Input: on "Share news", Ama presses "Add another group" until there are 51, and fills in each, as she would to pick guests one by one. In the scene, the 50 that she added were "The whole family".
   - Right answer: it's sent, or she's told that 50 is the most. Neither the page, README.md nor NOTES.md mentions a limit.
   - What it did: the preview said "Nobody is in the audience yet.", and Send was refused with "Choose an audience that has someone in it besides you."

### For the owner to decide
Each of these was seen, and could hurt someone, but may be what you want.
1. **Mail is given up without the host knowing.** After a relay outage of 70 hours every call-off arrived, and after 80 none did. One that's refused with "552 Mailbox full" is given up at the first try. Only the log says so, and after a take-down the guest finds nothing in the app either.
2. **Removing a gathering that's over mails everyone "has news for you".** It also erases who came and who opened the post. The edit screen warns of neither. A test expects the mail, but NOTES.md has no such rule, and taking the same post down mails nobody.
3. **A guest who loses the post isn't told, then or at a call-off.** Kojo answers that he's coming, a change to the tree takes him out of the audience, and Ama presses "Update who gets this". Its notice names him, but doesn't say that he's coming. The post vanishes for him, and her later take-down doesn't mail him.
4. **A namesake can be made a spokesperson by mistake.** If the tree has two Kojo Owusus and only one has an account, "Name a spokesperson" offers a bare "Kojo Owusu", with no relationship. A host who meant the other shows the held post to this one at once.
5. **An elder who has passed on is still spoken for.** The host can name a spokesperson for her, who is mailed "Please tell them, and confirm that you have" and has no button for it. If she had heard, her spokesperson is still asked "Will Akosua Mensah be there?", and can list her as coming. Until a late elder's account is disabled, whoever has it can acknowledge a post and send it out.
6. **A new time is mailed only as "has news for you".** It doesn't say that the time has changed, or that the guest's answer has been cleared. A new venue has a mail of its own.
7. **Nobody can call off a gathering whose host has passed on or is disabled.** It stays under "Coming up", and the organizer's take-down is refused, as NOTES.md says.
8. **An organizer can acknowledge for an elder who hasn't joined,** as README.md warns. Abena invited her own address as Akosua, acknowledged, and removed the account. The post went out, and Ama was shown just "Heard".
9. **A guest list's order hints at an elder whom the host didn't wait for.** Kwame and Kojo are coming. The family sees "Kwame Mensah and Kojo Owusu", but Kojo comes first if he's an elder and the post was released without him. NOTES.md says that they're shown only the elders who have heard.

## 2027-01-08, of 7fccbee
A second look at the same code, where the first didn't go. The names are as above.

**Tried on the built server,** with a local mail relay and Chromium: the organizer's screens, with odd addresses, withdrawn and reused links, and 60 races of two organizers demoting each other; a chart with a second wife, an adoption and cousins' children; repeated taps on a slow phone; the pickers on "Share news"; an edit that crosses a call-off or a new gathering; readers in other time zones and languages; searches in Twi; and 50 guests answering and replying at once. Also data saved by db8da62 and then upgraded with mail waiting, a store cut short, one behind a link, and two servers on one store. With 6,000 relatives no screen took over 5 s, and with 60,000 posts no list of news took over a second. No saved data was lost.

### Bugs
1. **A second tap confirms an elder whom nobody has told, and sends the post to the family.**
   - Input: the elders are Akosua and Yaa, and Abena speaks for both. She has told only Akosua. On a phone whose requests take a second, she taps "I have told Akosua Mensah", and taps the same spot again 1.1 s later. On a fast connection, 0.6 s between the taps does the same.
   - Right answer: only Akosua has heard, and the post stays held, as it does when the taps are 0.4 s apart. SPEC.md holds a post for every named elder, and a post that's out is never held again.
   - What it did: "I have told Yaa Owusu" had taken the first button's place, about a tenth of a second before the second tap. Nothing asked if she meant it. Both elders were marked as having heard, Kojo could read the post, and he and Kwame were mailed. The same happens to an elder who also speaks for another, and taps "I have heard this news" twice.
2. **Under Invitations, two people with one name can't be told apart, so one can be given the other's account.**
   - Input: Abena adds a second Efua Owusu, Yaa's daughter in Cape Coast, and goes to invite her. Ama's mother is also Efua Owusu, hasn't been invited either, and is the one elder of a held post.
   - Right answer: the screen shows which is which, as the list of elders and the Directory do. Day names make namesakes common, and NOTES.md says that nobody outside a post's circle ever sees it.
   - What it did: both rows read "Efua Owusu, Not invited", with no relationship, town or link, and the dialog said only "Invite Efua Owusu". Abena took the first, which was Ama's mother. The aunt joined as her, read the held post, and acknowledged it, and it went out to the family.

### For the owner to decide
Each of these was seen, and could hurt someone, but may be what you want.
1. **A mother whose gender is "Not stated" cuts her line out of an abusua.** That's what a new person starts with, and the form offers it only as a choice of words. With Efua's not stated, Akosua's abusua lost Ama, Kojo and Baby. The preview just listed fewer people, with no warning.
2. **A time zone is offered by a bare name, and the post doesn't show it.** "Norfolk" is Norfolk Island, "Victoria" is in Australia, and "San Juan" is in Argentina. For 2 PM on June 5 in Norfolk, Virginia, with "Norfolk" picked, a guest in New York was told "Jun 4, 2027, 11:00 PM where you are".
3. **Removing a forebear can cost a post all of its readers.** Abena removed Akosua, with no word that a post was addressed through her, and recorded her again. Ama's post then read "To: A former relative's descendants and their spouses", and listed every reader as "No longer in it". One press of "Update who gets this" left it with none, though such a post can't be sent, and a host can't change its groups.
4. **A gathering can pass while its post is held.** Kwame acknowledged two days after the outdooring, and the invitation then went out to the family, with "Answers have closed".
5. **An invitation that has expired still shows as "Invited".** After eight days, nothing told the organizer that Akosua's link, which lasts a week, needs sending again.
6. **With SMTP set and SITE_URL missing, the server starts and mails nobody.** A host's post was accepted, and its elder wasn't mailed until a restart with the setting. The log's one warning speaks only of invitations and passwords.
