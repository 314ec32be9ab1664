# News Through the Family

This is an announcement board for one family. It addresses news by kinship, lets chosen elders hear it first, and tells each reader how the writer is related, as in "your mother's brother".

- An **organizer** records who is whose parent or spouse, and invites people. Nobody joins without an invitation, and everyone who has joined sees the tree.
- Any relative can write a post, and is then its **host**. They address it to groups, such as a grandmother's descendants and their spouses, and the people in those groups are its **readers**.
- An **elder** is someone whom the host names to hear that post first. They acknowledge it by pressing a button.
- A **spokesperson** is a relative whom the host names to carry the news to an elder, such as one who has no account. They confirm when they've told the elder, and that counts as the elder's acknowledgment.
- A post is **held** until every elder has acknowledged it, or its host **releases** it without waiting. Only the host, the elders and the spokespeople can see a held post. Afterwards it's **out**, and its readers are mailed.

A post takes replies. It can also invite people to a **gathering**, such as an outdooring, which each sees in their own time zone and can answer. If the host calls it off, the guests are mailed.

## Sharing your first news
The program is written in Stet, and needs Node 22.15 or later. In this example you're Ama, and your mother Efua should hear of a birth before your brother Kojo does.

1. Start it from this folder. The first build can take a few minutes. Each mail is printed in the terminal, and the data is saved in data/.

       ADMIN_EMAIL=ama@example.com ADMIN_PASSWORD=outdooring-2027 stet run

2. Open http://127.0.0.1:8080, and sign in with that address and password. You're the organizer.
3. Under **Family**, press **Add a person**, and add Ama Boateng, who is female. On her page, press **This is me** and **Yes, I am**.
4. Press **Add a parent**, and add Efua Owusu, who is female. Follow her name to her page, press **Add a child**, and add Kojo Owusu, who is male.
5. Under **Invitations**, invite Efua as efua@example.com and Kojo as kojo@example.com. The terminal prints a link for each. Open each in another browser or browser profile, so that all three stay signed in. Choose a password there, and sign in.
6. As Ama, go to **News** and press **Share news**. Write the headline "A girl!" and a message. Under "Who is it for?", leave "Descendants and their spouses" and pick Efua Owusu. Pick her under "Should any elders hear first?" too, and press **Send to the elders first**.
7. The post is now held. Kojo's screen says "No news has reached you yet.", and only Efua is mailed.
8. As Efua, open "A girl!" and press **I have heard this news**. The post appears on Kojo's screen, from "your sister", and the terminal prints his mail: "Ama Boateng, your sister, has news for you."

## Limits that a family could trip on
- **An organizer has to be trusted.** They could invite their own address in someone's place, and read, acknowledge or release that person's news. If that person hadn't joined, nothing would show it.
- **Only a host can change their post.** If they can't sign in, nobody can release it or call its gathering off. A gathering can also pass while its post is held, and the invitation still goes out afterwards.
- **Mail can be lost without the host knowing.** It's given up after three days of failed tries, or at once if the relay refuses it for good, as for a full mailbox. Only the server's log says so.
- **A new time is mailed only as "has news for you",** though it clears everyone's answers. Removing a gathering that's over sends the same mail, and erases who came and who opened the post.
- **A post's groups can't be changed.** After a change to the tree, its host can press "Update who gets this". A guest who then loses the post isn't told, even of a later call-off. The update is refused for good if a group other than "One person" is built on someone who has been removed, and the organizer who removes them isn't warned.
- **A mother has to be recorded as female** for her line to be in an abusua, which is the group for a mother's line. A new person's gender starts as "Not stated".
- **A time zone is offered by a bare name,** which the post doesn't show. "Norfolk" is Norfolk Island, and "Victoria" is in Australia.
- **An invitation lasts a week,** and still shows as "Invited" once it has expired.
- **A guest list has the elders before the other guests,** which can hint at one whom the host didn't wait for.
- **A post can have 50 groups.** With more, the page only says that nobody is in the audience. A headline can have 120 characters, a venue 200, and a message or a reply 5,000.

## What's proved and what's tested
These are proved of the server, for every request:
- A post's words go only to its host, its elders and their current spokespeople, and to its readers once it's out. A reply that's private, or was written while the post was held, never goes to the other readers.
- When a post is sent, its readers are exactly the living people in its groups, apart from the host. No change leaves it without readers.
- Only its host edits a post, releases it, takes it down, or changes its readers or spokespeople. Editing a held post clears its acknowledgments, and a post that's out is never held again.
- An elder is marked as having heard only while they're living, only by themselves or a living spokesperson of theirs, and only for the words that this person saw. A spokesperson's word is never given as the elder's own.
- A mail about a post goes only to someone who may see it, or for a call-off, who could before it was taken down. The code that sends it can't read the news. No change queues two mails for one person. A call-off is queued just when a host takes down or removes a gathering that hasn't begun.
- No page of a reader's news has a post twice, and each writer is labeled by a shortest connection.
- Only an organizer changes the tree, and nobody becomes their own ancestor.

The proofs take Stet's store, sign-in and mail client on trust. They say nothing of the page, of a call that panics, or of rows that another version saved, though a new version tests the saved tree for a loop before it starts.

These are only tested:
- Nobody else can even tell that a held post or a private reply exists. No test compares how long the server takes to answer.
- A fair request is accepted, and "Update who gets this" saves the new list of readers.
- Each mail is sent when it should be, with the right words, and a call-off drops its post's older mail. Nothing ensures that a mail arrives. A crash can repeat one, and one that's being sent just then can arrive after a call-off.
- A gathering begins at the right moment for its time zone.
- The page works, even with stale screens, lost replies, namesakes and second taps.
- The server copes with a family of 1,000 with 3,000 posts, and with a post that has 9,000 replies.

## Working on it
NOTES.md has the rules, and AGENTS.md says where things go. The server is in src/, where post.stet, access.stet and state.stet are the files to read first. The page is in site/.

    stet run --watch        # rebuilds as you edit, on port 8081, so put that port in a mail's link
    stet prove              # proves the claims
    stet test --scripts     # runs the tests, including those of the built server

It leaves out three of Stet's parts. The family chart is plain lists, since extra/tree_view has no room for couples, and extra/zoomable would shrink the names on a phone. There are no uploads, since this copy of Stet has no package to take the location out of a baby's photo.

## Putting it online
Stet's web pages are still experimental, so try the app in the browsers that your family uses.

For a hosting service, run `stet release --verify --target x86_64-linux-gnu` and then `stet deploy docker`, which adds a Dockerfile and out/backup. The `--verify` and the second command need Stet's extra tools, which are a separate download. Ship everything in out/, and run out/main with these settings.
- HOST=0.0.0.0 serves other machines, and PORT is 8080 by default. HOSTS lists the names that people call it by, separated by commas, such as news.example.com. The server refuses any other, apart from an address or a local name such as localhost.
- STET_BEHIND_PROXY=https says that a proxy in front of it handles TLS. With no proxy, as on a local network, set it to `none`. Passwords and cookies then travel unencrypted.
- DATA is the folder that it saves in, which has to be on a disk that lasts. After the first start, set DATA_THERE=1, so that it won't start empty if that disk is missing.
- ADMIN_EMAIL and ADMIN_PASSWORD add an organizer. Use a password of your own, and an address that's yours, since its mail can reset the password. If no organizer can sign in, a new address adds another.
- SMTP is the mail relay's HOST:PORT, and SMTP_LOGIN is user:password@HOST if it needs a login. MAIL_FROM is the sender's address, and SITE_URL is where a mail's links lead. If SMTP is set and either of those two is missing, the server starts but mails nobody, and its log warns only of invitations and passwords.

Back the data up with `out/backup --from FOLDER --to NEW_FOLDER`, and never with cp. Take a backup before you move to a new version, since an older one may not read what that saves.
