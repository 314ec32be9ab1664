# News Through the Family

An announcement board for one family. A host addresses news by kinship, as to a grandmother's descendants and their spouses, and can name elders who should hear it first. A spokesperson can carry it to an elder, and bring back their word. Everyone else sees it when those elders have acknowledged it, with the writer introduced as "your mother's brother". A post can invite people to a gathering, which each sees in their own time zone, and it takes answers and replies. If the host calls the gathering off, its guests are mailed.

## Starting it
It's written in Stet, and needs Node 22.15 or later.

    ADMIN_EMAIL=you@example.com ADMIN_PASSWORD=… stet run --watch

Open http://127.0.0.1:8081 and sign in. You're the organizer: add yourself and your relatives under Family, and invite them under Invitations. With no mail settings, each mail is printed in the terminal.

    stet prove              # proves the claims
    stet test --scripts     # runs the tests, and the built server with a family of 1,000 and a long thread

NOTES.md has the rules in words. In the code, start at src/post.stet, src/access.stet and src/state.stet. The page is in site/.

## What's proved
- **Whose turn it is.** A post's words can only be read through one function. It gives them to the host, the elders and their current spokespeople, to the post's readers once every elder has acknowledged it or it has been released, and to nobody else.
- **Who its readers are.** When a post is sent, its readers are exactly the living people in its groups, apart from the host, going by the saved tree. Only its host can change them. "Update who gets this" works them out afresh by the same rule, but that its list replaces the old one is only tested. No change leaves a post without readers, and no update is made if one of its groups, other than "One person", is built on someone who has been removed. src/audience_rules.stet says who is in each kind of group.
- **What only a host can do.** Only its host can write, edit, release or take down a post, or change its spokespeople. None of those happens as a side effect of another request. A new post is saved with the words, the elders and the spokespeople that its host sent, and nobody changes which elders were named.
- **When a post goes out.** Only an elder, or their spokesperson at that moment, acknowledges for that elder. An acknowledgment, a spokesperson's confirmation or a release is for the very words that its sender saw. Editing a held post clears its acknowledgments. It stays held when it's edited, or its readers or spokespeople change. An edit that was meant for a held post is refused once that's out. A post that's out is never held again.
- **Spokespeople.** One is living and has an account when they're named, and isn't their own elder. They're changed only while the post is held and that elder hasn't heard. They can't confirm for an elder who has passed on, and whichever of the two spoke first stands. Only they answer a gathering for the elder, and only if the elder has heard and hasn't answered. A confirmation or an answer of theirs is never given as the elder's own, and names the one who gave it.
- **Someone who has passed on.** An elder is marked as having heard only while they're living, and only from a living person's account. One who has passed on is given no spokesperson, and nobody answers for them. No guest list has anyone who has passed on, or asks after them. A mail is headed "for you to carry to an elder" only if its reader speaks for someone who is living. The rest of what a mail asks is only tested.
- **What an elder has heard.** An elder is given as "Heard" from when they or their spokesperson acknowledge a post until its words change, and as "Heard before the edit" once they've changed on a post that's out. That holds even if the server's clock is set back.
- **Who is left out.** If a post is for someone's descendants, and that person is living and wouldn't get it, the preview warns the host. It warns of nobody else.
- **Long threads.** The server sends the text of at most 50 replies at a time, and only replies that the reader may see. A page has fewer than 50, or has no "Show earlier replies", only if the reader has been given every reply that they may see.
- **Replies among the elders.** A reply that's saved while its post is held, or that's sent as private, is private for good. Its text goes only to the host, the elders and their current spokespeople, and any other reply's only to those who can see the post. Someone who is only a spokesperson gets just the replies that are dated from their naming on. A change of spokesperson opens no existing reply to anyone, and hides no later one from the person named, even if the server's clock is set back.
- **Who may be mailed.** A mail about a post goes to one address, that of someone whose turn has come and whose account is in use. Only a call-off is sent once its post is gone. No change queues two mails for one person. The code that sends it can't read the news, and nothing else sends mail but the code for choosing a password.
- **Calling a gathering off.** A call-off mail is queued when a host takes down or removes a gathering that hasn't begun, and at no other time. It's queued for everyone else who has an account and whose turn has come, and for nobody whose turn hasn't. No other mail has its subject. When a gathering begins, by its time zone, is only tested.
- **One copy, labeled by the shortest connection.** No page of a reader's news has a post twice. The writer of each post and reply that they're shown is labeled by a shortest path through the saved ties, in the words that src/kinship_rules.stet gives it. The search for it always ends.
- **Nobody is their own ancestor.** The saved ties have no loop at first, or after any change. The test for a loop objects only to real ones.
- **Who changes the rest.** Only an organizer changes the tree or gives an account its place. That place is someone in the tree who has no other account, and a removed person's id is never given to anyone else. Nobody replies in another's name, or gives an answer as another's own.

### Where the proofs stop
- They take Stet's store, sign-in and mail client on trust, and say nothing of a call that panics.
- They end at what the server replies, and don't cover the page.
- No other file can call the mutations that edit, release, readdress, acknowledge, confirm or delete a post, or change its spokespeople, and no code can make up what a caller saw with `Seen.of`. But a new mutation in the same file, as beside `hosting.release`, could pass on what its own caller saw. None does.
- A post's host, readers and times aren't wrapped as its words are, so it's the tests that keep a query from showing those.
- Nothing proves that a mail arrives, or that it's still true when it does. Mail goes in any order, and one that's being sent just as a gathering is called off may still go, and arrive after the call-off. A mail is given up after three days of failed tries, or at once if the relay refuses it for good, as for a full mailbox. Only the server's log says so.
- A mail is judged by the data that was read just before it was sent, or if its post is gone, by whose turn it was when it was queued. Its text is proved to begin with the writer's label where it's composed, and only tested from there on.
- They're about this program's changes, and not about rows that another version saved.

## What's checked as it runs
Each rule in `State.rules` is tested on every change, as well as proved. A new version tests the saved ties for a loop before it starts, and that's the only rule that it tests on old rows.

## What's only tested
- That nobody can even tell that there's a held post, a private reply, a reply from before they were named, a spokesperson whom they aren't to be told of, or a post that isn't for them. The tests play a scene with and without one, and compare what every route sends. Another checks that an open screen is sent nothing. None compares how long a reply takes.
- That a fair request is accepted, and a stale one refused, and that an edit saves the words that were sent.
- That a thread shows its newest replies in order, each once and with no gaps, and has the button only if there's more to see.
- Who is shown as "Can't sign in", and to whom.
- That a spokesperson who is given another elder keeps the replies that they had, and which answers are left off a guest list once a spokesperson is dropped or a held post is edited.
- That a person is mailed when their turn comes, when they're named as a spokesperson, and about a new time or place, and that the host gets none.
- That a queued mail is sent, and only once. A crash just as a mail is sent can repeat it, with the same Message-ID, which many mailboxes then hide.
- That a call-off drops all of its post's mail that was still waiting, and no other post's.
- That a waiting call-off is withdrawn if its post has a gathering again, or its reader loses the post, and not otherwise. One that's being sent just then still goes.
- That a reader's list has all of their news, its order, pages and search, and the labels of anyone but a writer.
- Invitations, the rest of gatherings and all of the page, with stale screens, races, lost replies and restarts.
- That a second tap on one spot speaks for no other elder, in Chromium, at a phone's width and a wide screen's.
- That namesakes read differently wherever a person is picked, invited or managed.
- That the page offers nothing that's refused for someone who has passed on, that it all works again once their record is put right, and that a host is told why an update is refused.
- That typing which the page puts back is still for the same people.
- That every query answers for a family of 1,000 with 3,000 posts of the longest kind, that one person can speak for 998 elders, that their gathering can be called off, that such a post's readers can be updated, and that a post with 9,000 such replies can be read to its start and taken down.

src/model.tests plays generated steps in a post's life against a plain model, src/replies.tests does the same for an open thread, and src/drawn_family.tests gives audiences and labels a model on generated families. The access test can't make up a post to the whole family, and says so. The tests of what nobody can tell cover one.

An organizer chooses whose address is whose, so has to be trusted. A dishonest one could invite their own address in an elder's, a spokesperson's or a host's place, read that person's news, and acknowledge or release it. If that person had joined, they'd find themselves locked out. If not, the organizer can remove the account again, and the post just shows "Heard".

## Parts of Stet that it leaves
The family chart is plain lists. A row of extra/tree_view is one item on one line, where the chart needs couples and a column for each generation. extra/zoomable would shrink the names to fit a phone, where the chart reflows. There are no uploads, since this copy of Stet has no package to take the location out of a baby's photo.

## Putting it online
Stet's pages are experimental, and `stet doc KNOWN.pages` lists their known bugs.

For a hosting service, run `stet release --verify --target x86_64-linux-gnu` and then `stet deploy docker`, which adds a Dockerfile and out/backup. Ship everything in out/, and give it these settings. `stet doc DEPLOY BACKUPS` has the rest.
- HOST=0.0.0.0 serves other machines, and PORT is 8080 by default. HOSTS lists the names that people call it by, separated by commas, such as notes.example.com or a router's nas.lan or nas.fritz.box. The server refuses any other, apart from an address or a local name such as localhost.
- STET_BEHIND_PROXY=https says that a proxy in front of it handles TLS. With no proxy, as on a local network, set it to `none`. Passwords and cookies then travel unencrypted.
- DATA is the folder that it saves in, which has to be on a disk that lasts. After the first start, set DATA_THERE=1, so that it won't start empty if that disk is missing. Back it up with `out/backup --from FOLDER --to NEW_FOLDER`, and never with cp.
- ADMIN_EMAIL and ADMIN_PASSWORD add an organizer. Use an address that's yours, since its mail can reset the password. If no organizer can sign in, a new address adds another.
- SMTP is the mail relay's HOST:PORT, and SMTP_LOGIN is user:password@HOST if it needs a login. MAIL_FROM is the sender's address, and SITE_URL is where a mail's links lead.
