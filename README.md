# News Through the Family

An announcement board for one family. A host addresses news by kinship, as to a grandmother's descendants and their spouses, and can name elders who should hear it first. Everyone else sees it when those elders have acknowledged it, with the writer introduced as "your mother's brother". A post can invite people to a gathering, which each sees in their own time zone, and it takes answers and replies.

## Starting it
It's written in Stet, and needs Node 22.15 or later.

    ADMIN_EMAIL=you@example.com ADMIN_PASSWORD=… stet run --watch

Open http://127.0.0.1:8081 and sign in. You're the organizer: add yourself and your relatives under Family, and invite them under Invitations. With no mail settings, each mail is printed in the terminal.

    stet prove              # proves the claims
    stet test --scripts     # runs the tests, and the built server with a family of 1,000

NOTES.md has the rules in words. In the code, start at src/post.stet, src/access.stet and src/state.stet. The page is in site/.

## What's proved
- **Whose turn it is.** A post's words can only be read through one function. It gives them to the host and the elders, to the saved readers once every elder has acknowledged the post or it has been released, and to nobody else. The same goes for a reply's text, and one that's marked as among the elders goes only to them and the host.
- **Who can send a post out.** No mutation lets anyone acknowledge in an elder's place, change which elders were named, or edit a held post and keep its acknowledgments. Only its host can write, edit, release, readdress or delete a post, and one that's out is never held again.
- **Nobody is their own ancestor.** Each new parent tie is checked for a loop on every call. It's proved that no mutation saves a tie that fails the check, that the check finds a loop of any length among the links that it's given and objects to nothing else, and that checking just the new ties is enough.
- **The shortest connection.** Among the links that it's given, the search finds a real path to everyone who can be reached, and no path is shorter.
- **Who changes the rest.** Only an organizer changes the tree or gives an account its place. Nobody replies or answers in another's name.

These take Stet's store and sign-in on trust, and don't show that the search ends.

## What's only tested
- Who is in an audience, and that someone who's in it twice gets one copy and one mail. A crash just as a mail is sent can repeat it.
- Turning the saved ties into links, and a path into words.
- That the wider family can't even tell that a post is held, or that there's a private reply. The tests play a scene with and without one, and compare what the server sends them.
- That a reply to a held post is marked as among the elders.
- Mail, invitations, gatherings and all of the page, with stale screens, races, lost replies and restarts.

An organizer chooses whose address is whose, so has to be trusted. NOTES.md says what that allows.

## Parts of Stet that it leaves
The family chart is plain lists. A row of extra/tree_view is one item on one line, where the chart needs couples and a column for each generation. extra/zoomable would shrink the names to fit a phone, where the chart reflows. There are no uploads, since this copy of Stet has no package to take the location out of a baby's photo.

## Putting it online
Stet's pages are experimental, and `stet doc KNOWN.pages` lists their known bugs.

For a hosting service, run `stet release --verify --target x86_64-linux-gnu` and then `stet deploy docker`, which adds a Dockerfile and out/backup. Ship everything in out/, and give it these settings. `stet doc DEPLOY BACKUPS` has the rest.
- HOST=0.0.0.0 serves other machines, and PORT is 8080 by default. HOSTS lists the names that people call it by, separated by commas, such as notes.example.com or a router's nas.lan or nas.fritz.box. The server refuses any other, apart from an address or a local name such as localhost.
- STET_BEHIND_PROXY=https says that a proxy in front of it handles TLS. With no proxy, as on a local network, set it to `none`. Passwords and cookies then travel unencrypted.
- DATA is the folder that it saves in, which has to be on a disk that lasts. After the first start, set DATA_THERE=1, so that it won't start empty if that disk is missing. Back it up with `out/backup --from FOLDER --to NEW_FOLDER`, and never with cp.
- ADMIN_EMAIL and ADMIN_PASSWORD add an organizer. Use an address that's yours, since its mail can reset the password. If no organizer can sign in, a new address adds another.
- SMTP is the mail relay's HOST:PORT, and SMTP_LOGIN is user:password@HOST if it needs a login. MAIL_FROM is the sender's address, and SITE_URL is where a mail's links lead.
