# Notes

## Open questions
Each has the answer that the app gives today.
- **May the account of a spokesperson who has passed on still answer a gathering for a living elder who has heard?** It may, until an organizer disables it. Only acknowledging and confirming are refused.
- **Is an elder who has been removed from the tree treated as one who has passed on?** For carrying news, yes: she can't be given a spokesperson, and nobody is asked to tell her. An answer for her still stands, as "A former relative", since she may only have been recorded again.

## Who may do what
- **A visitor** can only sign in. Nobody joins without an invitation.
- **A relative** sees the family tree, and the news whose turn has come to them. They can reply, and say whether they're coming to a gathering. Any relative may post, and is that post's host.
- **A post's host** always sees it, and can edit it, release it or take it down. They can give any living elder one spokesperson, who is a living relative with an account, other than that elder.
- **A post's elders** see it at once, and can acknowledge it.
- **An elder's spokesperson** sees it at once, and keeps it once it's out. They can confirm that they've told the elder, and once the elder has heard, answer for them about a gathering. They may be the host, another elder or outside the audience, and may speak for several.
- **An organizer** is a relative who also records people, parents and spouses, and invites people. They're trusted with invitations, which nobody else has to approve. The role shows them no more news than anyone else.

## Rules that always hold
- The wider family sees nothing of a post until every named elder has acknowledged it or its host releases it. Until then, only its host, its elders and their current spokespeople see anything of it.
- Nobody but its host, its elders, their current spokespeople and its audience ever sees a post.
- A post's readers are the living people who were in its groups when its host sent it, or last updated who gets it. A change to the tree changes them only when the host says so.
- "Update who gets this" never leaves a post without readers.
- Nobody is mailed about a post before their turn, and no mail has any of the news, not even a venue.
- Nobody is told that a gathering is off unless its host called it off.
- No mail from before a call-off is sent after it, unless it was being sent just then.
- Nobody gets two mails for one change.
- Only an elder, or their spokesperson at that moment, acknowledges or answers for them. A spokesperson's word is never shown as the elder's own.
- An elder is marked as having heard only by a press that was meant for that elder, from a living person's account.
- Nobody changes which elders were named.
- Once a post is sent, only its host names, replaces or drops a spokesperson, and only while it's held and that elder hasn't heard.
- Only its host edits a post, releases it, changes its readers or takes it down. An organizer can't, even if the host's account is disabled or removed.
- A post is released only when its host asks for just that. Editing it, updating who gets it or changing a spokesperson leaves it held.
- If a held post is edited, every elder has to acknowledge it again, in person or through their spokesperson.
- An edit to news that's out doesn't go back to the elders. One who acknowledged before the latest edit shows as "Heard before the edit", or "Heard through Abena Mensah before the edit", to everyone who is shown that elder.
- A reply that's written while a post is held stays between its host, its elders and their spokespeople.
- Being named a spokesperson never opens an earlier private reply. One who is neither host nor elder reads only those written since they last became one of that post's spokespeople.
- A reader can't tell that there are replies which they may not see, whether by a count, a short page or the button.
- A post's screen opens however many replies it has.
- News that has gone out to the family is never held again.
- Someone related in two ways gets one copy, labeled by the shortest connection.
- Nobody is recorded as their own ancestor.
- Only an organizer changes the family tree.
- An account belongs to one person in the tree, and a person has at most one account.
- Someone new to the tree never takes over a removed person's news, or their part as an elder.
- Nobody posts or replies in someone else's name, or answers for anyone but themselves and the elders whom they speak for.

## Other rules
- A person can have any number of parents and spouses. A half-brother is called a brother.
- The shortest connection has the fewest recorded parent and spouse ties, so a brother is two ties away. An uncle who is also your father-in-law is "your wife's father". Of two that are as short, the one through fewer marriages wins.
- Wherever a person is picked, invited or has their account managed, one whose name anyone else in the tree has, but for its case or spacing, reads as "Efua Owusu (your father's sister, London, no. 4)". The number is the one in the address of their page. The buttons that speak for an elder read that way too.
- An abusua is everyone who is joined to a person only by ties between a mother and her child. A household is a person, their spouses and their children.
- A descendants group, of either kind, leaves out its named person and their spouse. The preview says that the named person won't get the news, unless they've passed on, are the host, or are already an elder, a spokesperson or in the audience. A button adds them as a "One person" group, and the host can still send without them.
- Someone who has passed on still connects the others, but can't be addressed, named as an elder or invited. Any account of theirs works until an organizer disables it, except that it can't acknowledge a post or confirm for an elder, and is offered neither.
- An elder who has passed on can't be given a spokesperson, or be answered for, and the host is shown that they "can no longer be told". Their spokesperson can still be dropped. An acknowledgment or confirmation from before stands, until a held post is edited, and otherwise the post waits for its host to release it.
- No mail asks anyone to carry news to an elder who has passed on. If a spokesperson has nobody else to tell, a request that was waiting, or the mail about a new time, goes as plain "Family news".
- Guest lists leave out anyone who has passed on, whenever they answered. If the record is put right, their answer is back and all of the above works again, but nobody is mailed for that.
- An elder needn't be in the audience, or have an account, but can't be the host. A post that's held for someone who can't acknowledge it waits until their spokesperson confirms or its host releases it. The preview advises naming a spokesperson for them, unless they have one who can sign in.
- A spokesperson's confirmation counts as the elder's acknowledgment, under the same rules, and whichever comes first stands. It's refused for an elder who has passed on or been removed from the tree. They then have no button for that elder, and the post doesn't top their list.
- While a post's screen is open, each elder's button keeps its place, and says that they have heard once they have. If anything else, such as an edit, moves a button under a spot that was tapped for another elder, a tap there is refused until the reader scrolls, and another part of the button works. That goes for answering a gathering for an elder too.
- The host, the elders and the spokespeople see "Waiting for Abena Mensah" beside an elder whom she has yet to tell, and only the host is shown if she can't sign in or has passed on. Once she has confirmed, everyone who is shown that elder sees "Heard through Abena Mensah". The wider family isn't told of other spokespeople.
- A spokesperson writes among the elders as an elder does, and the notes on who reads such a reply mention spokespeople if the post has any. Their replies stay if they're dropped.
- A host is shown "Can't sign in" for anyone who is disabled or hasn't accepted their invitation, and isn't told which. That's in the preview, among the elders and in the list of who has opened the post, unless that place shows that they've heard it or opened it. Other elders see "Waiting". Since any relative may host, any can learn from a preview who can't sign in.
- An elder can still acknowledge a released post, but not a second time after an edit. The wider family is shown only the elders who have.
- A post is refused if its audience has nobody but the host, or has changed since the host's preview.
- "Update who gets this" is refused if it would leave nobody, or if any group but "One person" is built on someone who has been removed from the tree. The host is told why in place of the button. Recording that person again doesn't lift it, since they're then someone new.
- Someone who joins later finds the news that was addressed to them.
- A reader's list has what awaits their acknowledgment or confirmation first, and then what reached them most recently. A post reaches someone whom its host adds later, or names as a spokesperson, at that time. It's marked "Edited" only for those whom it had reached before the edit, though the others do see "Heard before the edit".
- Each person who has joined is mailed when their turn comes. Every mail about a post names its writer, and links to it, or to the reader's list of news if it has been taken down.
- A spokesperson is asked by mail to carry the news whenever they're named for an elder, and when an edit clears their elder's acknowledgment. A new time or venue is mailed to them as to an elder. The host gets no mail. A request that's still waiting to be mailed when they're dropped isn't sent.
- A post's host sees who has opened it, with each spokesperson once. The host isn't in that list, even as a spokesperson. Everyone who can see a gathering sees who is coming.
- An elder whose spokesperson has answered for them is counted once, as "Akosua Mensah (through Abena Mensah)", and isn't marked "Opened". That's so even if the elder acknowledged in person. The elder's own answer replaces that, and the spokesperson can't then change it. A held edit keeps such an answer, but the wider family sees it only once the elder has heard. It's shown only while the one who gave it is that elder's spokesperson.
- A spokesperson's own answer is listed like any guest's, even from outside the audience. A dropped one's is shown only if they can see the post.
- A gathering can't be set in the past, and answers close when it begins. Changing its time clears the answers, including those given for elders, and mails its readers again.
- A venue can be changed at any time, and the answers are kept. If the post is out and the gathering hasn't begun, each person who has joined and whose turn has come is mailed that its place has changed, apart from the host. If its time changes too, they get only the mail for that.
- A host calls a gathering off by taking its post down, or removing it in an edit, before it has begun. Everyone whose turn has come is mailed "A family gathering has been called off", whatever they answered, if they're living and can sign in when it's sent. No other take-down mails anyone.
- The wider family gets no call-off, then or later, for a gathering that's called off while its post is held. Only the elders and their spokespeople do, and the host is told so.
- A call-off takes the place of any other mail for that edit, and of all that post's mail that's still waiting. Later changes are mailed as usual. If the post is held, it also asks an elder to acknowledge it, and a spokesperson to carry it. One that's still waiting is sent even if the post is then taken down, but not to someone who had lost the post by then. Nor is it sent if the host gives the post a gathering again, and the guests then get just the new invitation.
- The host is told that the guests will be mailed, in the question before a take-down, and on the edit screen once the gathering is unticked.
- News or a reply that hasn't been sent is kept on the writer's device, with who it was for, even after they sign out. An edit that was typed while its post was held isn't put back in the form once the post is out.
- A post shows the newest 50 replies that its reader may see, oldest first. "Show earlier replies" brings 50 more, and is there only if that reader has more to see. Once it has been pressed, new replies push none off the screen, until the screen is left or reloaded. Every reply can be reached, and none is shown twice.
- Nothing limits how much a relative writes.
- A reply can't be edited. Its writer or the host can remove it.
- A person with an account can't be removed from the tree, and an account that's in use has to be disabled before it's removed.
- Organizers can demote or disable each other, but not themselves.
