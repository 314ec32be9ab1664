# Notes
README.md explains the words that are used here, who may do what, and the limits that a family could trip on.

## Open questions
There are none.

## Rules that always hold
- **Who sees a post.** While it's held, only its host, its elders and their current spokespeople see anything of it. Its readers see it once every elder has acknowledged it or its host releases it, and it's never held again. Nobody else ever sees it, not even an organizer.
- **Who its readers are.** They're the living people who were in its groups when its host sent it, or last updated who gets it. No change leaves a post without readers.
- **Who changes a post.** Only its host edits it, releases it, takes it down, or changes its readers or spokespeople. It's released only when they ask for just that. Nobody changes which elders were named, and a spokesperson changes only while the post is held and that elder hasn't heard.
- **Who speaks for whom.** Nobody posts, replies, acknowledges or answers in another's name. Only an elder's spokesperson at that moment speaks for them, and that's never shown as the elder's own word. An elder is marked as having heard only by a press that was meant for them, from a living person's account.
- **What an elder has heard.** If a held post is edited, every elder has to hear it again. An edit to news that's out doesn't go back to them, and one who heard it earlier shows as "Heard before the edit".
- **Private replies.** A reply that's written while a post is held stays between its host, its elders and their spokespeople. Someone who is only a spokesperson reads just the replies since they last became one. No count, short page or button tells a reader of a reply that they may not see.
- **Long threads.** A post's screen opens however many replies it has.
- **Mail.** Nobody is mailed about a post before their turn, or twice for one change. No mail has any of the news, not even a venue.
- **Call-offs.** Nobody is told that a gathering is off unless its host called it off. No mail from before a call-off is sent after it, unless it was being sent just then.
- **The tree.** Only an organizer changes it. Nobody is their own ancestor. Someone related in two ways gets one copy, labeled by the shortest connection.
- **Accounts.** An account belongs to one person in the tree, who has no other. Someone new never takes over a removed person's news, or their part as an elder.

## Other rules

### People
- A person can have any number of parents and spouses. A half-brother is called a brother.
- The shortest connection has the fewest parent and spouse ties, so an uncle who is also your father-in-law is "your wife's father". Of two that are as short, the one through fewer marriages wins.
- Wherever a person is picked, invited, managed or spoken for, one who shares a name, but for its case or spacing, reads as "Efua Owusu (your father's sister, London, no. 4)".
- A person with an account can't be removed from the tree, and an account that's in use has to be disabled before it's removed. Organizers can demote or disable each other, but not themselves.
- Someone who has passed on still connects the others. They can't be addressed, invited, named as an elder or a spokesperson, spoken for or put on a guest list, and nobody is asked to tell them. What they had heard stands until a held edit, and otherwise the post waits to be released. Their spokesperson can be dropped. Putting the record right undoes all this, and mails nobody.
- The account of someone who has passed on works until it's disabled. It can't acknowledge or confirm, but can still answer a gathering for a living elder.
- An elder who has been removed from the tree can't be told or given a spokesperson either. But they can still be answered for, as "A former relative", since they may only have been recorded again.

### Addressing
- An abusua is everyone who is joined to a person only by ties between a mother and her child. A household is a person, their spouses and their children.
- A descendants group leaves out its named person and their spouse. If that person is living and wouldn't get the news, the preview says so and offers to add them.
- A post is refused if its audience has nobody but the host, or has changed since the preview.
- Someone who joins later finds the news that was addressed to them.

### Elders and spokespeople
- An elder needn't be in the audience or have an account, but can't be the host. The preview advises a spokesperson for one who can't acknowledge, unless they have one who can sign in.
- An elder has at most one spokesperson, who can be any other living relative with an account, even the host. One person may speak for several, and keeps the post once it's out.
- Whichever of an elder's acknowledgment and their spokesperson's confirmation comes first stands. Either can follow a release.
- The wider family is shown only the elders who have heard, and only the spokespeople through whom they did. The host, the elders and the spokespeople also see "Waiting for Abena Mensah".
- Only a host is shown that a spokesperson has passed on, or that someone who hasn't yet heard or opened the post "Can't sign in". That covers both a disabled account and an invitation that hasn't been accepted. Any relative can learn it from a preview.
- Each elder's button keeps its place while the screen is open. If a button for one elder moves under a spot that was tapped for another, a tap there is refused until the reader scrolls.

### Reading and replying
- A reader's list has what awaits their acknowledgment or confirmation first, and then what reached them most recently. A post reaches someone who is added or named later at that time, and is marked "Edited" only for those whom it had reached before the edit.
- A host sees who has opened their post, with each spokesperson once, and isn't in that list.
- A post shows the newest 50 replies that its reader may see, oldest first, and "Show earlier replies" brings 50 more. Once that has been pressed, new replies push none off the screen.
- The host, the elders and the spokespeople can still reply among themselves once a post is out. The note on such a reply mentions spokespeople if the post has any. A dropped spokesperson's replies stay.
- A reply can't be edited. Its writer or the host can remove it. Nothing limits how many posts or replies a relative writes.
- Unsent news or a reply is kept on the writer's device, with who it was for, even after they sign out. An edit that was typed while its post was held isn't put back in the form once the post is out.

### Gatherings
- A gathering can't be set in the past, and answers close when it begins. A new time clears the answers, and a new venue keeps them.
- Everyone who can see a gathering sees who is coming. A guest's answer is listed only while that guest can see the post.
- Once an elder has heard, their spokesperson can answer for them, as "Akosua Mensah (through Abena Mensah)". That doesn't mark them "Opened", and the elder's own answer replaces it for good. It's listed only while the one who gave it is their spokesperson, and after a held edit, the wider family sees it only once the elder has heard again.
- A host calls a gathering off by taking its post down, or removing it in an edit, before it has begun. They're warned first that the guests will be mailed.

### Mail
- Mail goes only to someone who is living, can sign in and hasn't lost the post when it's sent, and never to the host. It names the writer, and links to the post, or to the list of news if that's gone.
- Each person is mailed when their turn comes, and an elder again if an edit clears their acknowledgment. A new time is mailed to everyone whose turn has come, and so is a new venue, if the post is out and the gathering hasn't begun. If both change, they get only the mail for the time.
- While a post is held, a spokesperson is asked to carry it when they're named, when its time changes, and when an edit clears their elder's acknowledgment. A waiting request isn't sent if they're dropped. If their elder has passed on or been removed, and they have nobody else to tell, they get plain "Family news" instead.
- A call-off goes to everyone whose turn has come, whatever they answered, in place of all that post's other mail. The wider family never gets one for a held post. If that post stays, the call-off also asks its elders to acknowledge it, and their spokespeople to carry it. A waiting call-off is the only mail that outlasts a take-down, and is withdrawn if the post has a gathering again. No other take-down mails anyone.
