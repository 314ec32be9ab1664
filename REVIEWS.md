# Reviews

## 2027-01-08, of 2e619bd
The names are those of the tests' family. Ama hosts, to Akosua's descendants and their spouses.

**Tried in scenes:** stale and doubled edits, take-downs and acknowledgments; lost replies and reloads; drafts after a sign-out, an expired session and on a shared device; namesakes; people who pass on or are removed mid-post; odd addresses and searches; a gathering on 9999-12-31; and relay outages of up to 80 hours. **On the built server,** with a local mail relay and Chromium: a visitor, 40 races of acknowledgments, a release and two take-downs, a kill with mail waiting, refused mail, the longest text on a phone, and 1,000 relatives with 50 groups, where no screen took over 1.3 s. Nobody saw a post out of turn, and no saved data was lost.

### Bugs
1. **A guest's last mail can say that a gathering has moved, after it has been called off.**
   - Input: the news of a gathering has gone out. The mail relay is down for a minute, during which Ama changes the venue. The relay comes back, and she unticks the gathering and saves.
   - Right answer: the call-off is the last that a guest hears of the gathering. The ticket is there so that nobody travels to one that's off, and NOTES.md drops a waiting call-off for the same reason, the other way round.
   - What it did: on the built server, all three guests got "A family gathering has been called off" and then "A family gathering's place has changed", which reads as if it's back on. In a scene, with a new date in place of the venue, Kojo got the call-off and then "Family news", the mail that the ticket says "sounds like another invitation".
2. **With 51 groups, the host is told that the audience is empty.** This one is small.
   - Input: on "Share news", Ama presses "Add another group" until there are 51, and fills in each, as she would to pick guests one by one. In the scene, the 50 that she added were "The whole family".
   - Right answer: it's sent, or she's told that 50 is the most. Neither the page, README.md nor NOTES.md mentions a limit.
   - What it did: the preview said "Nobody is in the audience yet.", and Send was refused with "Choose an audience that has someone in it besides you."

### For the owner to decide
Each of these was seen, and could hurt someone, but may be what you want.
1. **Mail is given up without the host knowing.** After a relay outage of 70 hours every call-off arrived, and after 80 none did. One that's refused with "552 Mailbox full" is given up at the first try. Only the log says so, and after a take-down the guest finds nothing in the app either.
2. **Removing a gathering that's over mails everyone "has news for you".** It also erases who came and who opened the post. The edit screen warns of neither. A test expects the mail, but NOTES.md has no such rule, and taking the same post down mails nobody.
3. **A guest who loses the post isn't told, then or at a call-off.** Kojo answers that he's coming, a change to the tree takes him out of the audience, and Ama presses "Update who gets this". Its notice names him, but doesn't say that he's coming. The post vanishes for him, and her later take-down doesn't mail him.
4. **A namesake can be made a spokesperson by mistake.** If the tree has two Kojo Owusus and only one has an account, "Name a spokesperson" offers a bare "Kojo Owusu", with no relationship. A host who meant the other shows the held post to this one at once.
5. **An elder who has passed on is still spoken for.** The host can name a spokesperson for her, who is mailed "Please tell them, and confirm that you have" and has no button for it. If she had heard, her spokesperson is still asked "Will Akosua Mensah be there?", and can list her as coming. Until a late elder's account is disabled, whoever has it can acknowledge a post and send it out.
6. **A new time is mailed only as "has news for you".** It doesn't say that the time has changed, or that the guest's answer has been cleared. A new venue has a mail of its own.
7. **Nobody can call off a gathering whose host has passed on or is disabled.** It stays under "Coming up", and the organizer's take-down is refused, as NOTES.md says.
8. **An organizer can acknowledge for an elder who hasn't joined,** as README.md warns. Abena invited her own address as Akosua, acknowledged, and removed the account. The post went out, and Ama was shown just "Heard".
9. **A guest list's order hints at an elder whom the host didn't wait for.** Kwame and Kojo are coming. The family sees "Kwame Mensah and Kojo Owusu", but Kojo comes first if he's an elder and the post was released without him. NOTES.md says that they're shown only the elders who have heard.
