# Notes

## Open questions
Each has the answer that the app gives today.
- **Who may host?** Any relative may post, and is that post's host.
- **What makes a connection shortest?** The fewest recorded parent and spouse ties, so a brother is two ties away. An uncle who is also your father-in-law is "your wife's father". Of two that are as short, the one through fewer marriages wins.
- **Is a grandmother one of "her descendants and their spouses"?** No, and nor is her husband. The host can add her, or name her as an elder.
- **Does an audience follow later changes to the tree?** Only when the host says so. Otherwise a new in-law would be handed years of old news.

## Who may do what
- **A visitor** can only sign in. Nobody joins without an invitation.
- **A relative** sees the family tree, and the news whose turn has come to them. They can post, reply, and say whether they're coming to a gathering.
- **A post's host** always sees it, and can edit it, release it or take it down.
- **A post's elders** see it at once, and can acknowledge it.
- **An organizer** is a relative who also records people, parents and spouses, and invites people. The role shows them no more news than anyone else.

## Rules that always hold
- The wider family sees nothing of a post until every named elder has acknowledged it or its host releases it.
- Nobody but its host, its elders and its audience ever sees a post.
- Nobody acknowledges for an elder, and nobody changes which elders were named.
- Only its host edits a post, releases it, changes its readers or takes it down.
- News that has gone out to the family is never held again.
- Someone related in two ways gets one copy, labeled by the shortest connection.
- Nobody is recorded as their own ancestor.
- Only an organizer changes the family tree.
- An account belongs to one person in the tree, and a person has at most one account.
- Nobody posts, replies or answers in someone else's name.
